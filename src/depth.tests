import ./fraction { Fraction }
import ./samples { solid }

test "each layer begins where the one before it ends" {
  ramps = across([solid(12.5, 1, 1), solid(0.000000001, 1, 1), solid(100, 1, 1)])
  expect ramps.map(ramp => ramp.at(Fraction(0)).to_fixed(9))
    == ["0.000000000", "12.500000000", "12.500000001"]
  expect ramps[2].at(Fraction(1, 4)).to_fixed(9) == "37.500000001"
}
