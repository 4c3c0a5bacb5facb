import ./samples { air_of, solid, wall_of }
import ./wall { Layer, SurfaceResistances }

fn faces(ramp: Ramp) -> Text {
  "{ramp.at(Fraction(0)).to_fixed(1)} to {ramp.at(Fraction(1)).to_fixed(1)}"
}

// The thermal resistances are 0.1 + 2.5 + 0.2 + 0.125 + 0.075 = 3, so each 0.1 takes a degree. The
// vapor resistances are 0.15 + 0.05 + 1 = 1.2, across 1200 - 240 = 960 Pa.
test "a wall that was worked out by hand" {
  gap = Layer { name: "Cavity", thickness: 50, thermal: :gap(0.2), vapor: :factor(1) }
  profile = Profile(
    wall_of(
      air_of(20, 50),
      air_of(-10, 80),
      [solid(100, 0.04, 1.5), gap, solid(100, 0.8, 10)],
      SurfaceResistances { inner: 0.1, outer: 0.075 },
    )
  )

  expect faces(profile.layer(0).temperature) == "19.0 to -6.0"
  expect faces(profile.layer(1).temperature) == "-6.0 to -8.0"
  expect faces(profile.layer(2).temperature) == "-8.0 to -9.3"
  expect faces(profile.layer(0).vapor) == "1200.0 to 1080.0"
  expect faces(profile.layer(1).vapor) == "1080.0 to 1040.0"
  expect faces(profile.layer(2).vapor) == "1040.0 to 240.0"
}
