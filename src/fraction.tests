test "thirds add up to exactly one" {
  sum = Fraction(1, 3).plus(Fraction(2, 3))
  expect sum.is_at_most(Fraction(1)) and not sum.is_below(Fraction(1))
}

test "arithmetic" {
  expect Fraction(1, 2).minus(Fraction(3, 4)).to_fixed(2) == "-0.25"
  expect Fraction(-2, 3).times(Fraction(9, 4)).to_fixed(2) == "-1.50"
  expect Fraction.from_figure(0.1).over(Fraction.from_figure(0.04)).to_fixed(2) == "2.50"
}

test "a fraction is rounded only when it's shown" {
  expect Fraction(2, 3).to_fixed(3) == "0.667"
  expect Fraction(2, 3).to_fixed(3, :floor) == "0.666"
  expect Fraction(-1, 20).to_fixed(1) == "-0.1"
  expect Fraction(-1, 1000).to_fixed(2) == "0.00"
  expect Fraction(1234).to_fixed(1) == "1234.0"
}

test "a figure is shown as it was written" (figure: Figure) {
  expect Fraction.from_figure(figure).to_fixed(9) == figure.text()
}

test "a shared denominator only grows when it has to" {
  common = share_denominator([Fraction(1, 6), Fraction(2, 3), Fraction(1, 5)])
  expect "{common.numerators} / {common.denominator}" == "[5, 20, 6] / 30"
}

test "a total is exact" {
  expect total([Fraction(1, 6), Fraction(1, 3), Fraction(1, 2)]).to_fixed(20)
    == "1.00000000000000000000"
}

test "a reduced fraction has the same value, in lowest terms" (numerator: i16, denominator: u8) {
  (top, bottom) = (Int(numerator), Int(denominator) + 1)
  common = top.gcd(bottom)
  expect Fraction(top, bottom).reduced() == Fraction(top / common, bottom / common)
}
