test "a solid's resistances come from its thickness" {
  brick = Layer { name: "Brick", thickness: 100, thermal: :solid(0.8), vapor: :factor(10) }
  expect brick.thermal_resistance().to_fixed(3) == "0.125"
  expect brick.vapor_resistance().to_fixed(3) == "1.000"
}

test "stated resistances don't grow with thickness" (thickness: Positive) {
  gap = Layer { name: "Cavity", thickness, thermal: :gap(0.18), vapor: :stated(0.01) }
  expect gap.thermal_resistance().to_fixed(3) == "0.180"
  expect gap.vapor_resistance().to_fixed(3) == "0.010"
}

test "a gap needs a resistance, and may not have a conductivity" {
  expect ThermalResistance(:gap, none, 0.18) == :gap(0.18)
  expect ThermalResistance(:gap, 0.025, none) fails :gap_with_conductivity
  expect ThermalResistance(:gap, 0.025, 0.18) fails :gap_with_conductivity
  expect ThermalResistance(:gap, none, none) fails :gap_without_resistance
}

test "a solid needs a conductivity, and may not have a resistance" {
  expect ThermalResistance(:solid, 0.8, none) == :solid(0.8)
  expect ThermalResistance(:solid, 0.8, 0.18) fails :solid_with_resistance
  expect ThermalResistance(:solid, none, none) fails :solid_without_conductivity
}
