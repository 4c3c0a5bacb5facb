fn faces(ramps: [Ramp]) -> List<Text> {
  ramps.map(ramp => "{ramp.at(Fraction(0)).to_fixed(1)} to {ramp.at(Fraction(1)).to_fixed(1)}")
}

test "each resistance takes its share of the fall" {
  ramps = across(Fraction(20), Fraction(-10), [Fraction(1, 6), Fraction(1, 3), Fraction(1, 2)])
  expect faces(ramps) == ["20.0 to 15.0", "15.0 to 5.0", "5.0 to -10.0"]
  expect ramps[1].at(Fraction(1, 4)).to_fixed(1) == "12.5"
}

test "a profile can rise, and nothing changes across no resistance" {
  ramps = across(Fraction(41, 2), Fraction(61, 2), [Fraction(0), Fraction(7)])
  expect faces(ramps) == ["20.5 to 20.5", "20.5 to 30.5"]
}

test "with the same value on both sides, the profile is level" {
  ramps = across(Fraction(5), Fraction(5), [Fraction(1), Fraction(2)])
  expect faces(ramps) == ["5.0 to 5.0", "5.0 to 5.0"]
}
