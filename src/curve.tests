fn curve_of(points: [(Int, Int)]) -> Curve {
  Curve { points: points.map(((x, y)) => Point { x: Fraction(x), y: Fraction(y) }) }
}

test "a sum has a point wherever either curve has one" {
  (a, b) = (curve_of([(0, 0), (2, 4), (4, 0), (6, 6)]), curve_of([(0, 9), (3, 0), (4, 2), (6, 2)]))
  sum = curve_of([(0, 9), (2, 7), (3, 2), (4, 2), (6, 8)])
  expect a.plus(b) == sum and b.plus(a) == sum
}

test "a curve can be scaled, and have its ends moved" {
  expect curve_of([(0, 1), (1, 2), (3, 4)]).times(Fraction(3)).with_ends(Fraction(0), Fraction(5))
    == curve_of([(0, 0), (1, 6), (3, 5)])
}

test "the slopes on either side of a place differ only at a bend" {
  curve = curve_of([(0, 4), (2, 0), (4, 1)])
  expect [0, 1, 2].map(x => curve.slope_after(Fraction(x)).to_fixed(1)) == ["-2.0", "-2.0", "0.5"]
  expect [2, 3, 4].map(x => curve.slope_before(Fraction(x)).to_fixed(1)) == ["-2.0", "0.5", "0.5"]
}

test "a string is straight below a curve that's above it, or that only touches it" {
  expect curve_of([(0, 4), (1, each(9, 3)), (4, 0)]).tight_string() == curve_of([(0, 4), (4, 0)])
}

test "a string bends where the curve presses it down" {
  curve = curve_of([(0, 9), (1, 5), (2, 6), (3, 2), (5, 2)])
  expect curve.tight_string() == curve_of([(0, 9), (1, 5), (3, 2), (5, 2)])
}

test "one deep point lifts the string off all the others" {
  curve = curve_of([(0, 9), (1, 5), (2, 3), (3, 2), (4, -20), (5, 0)])
  expect curve.tight_string() == curve_of([(0, 9), (4, -20), (5, 0)])
}
