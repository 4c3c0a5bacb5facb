fn ramp_of(inner: Int, outer: Int) -> Ramp {
  ramp.across(Fraction(inner), Fraction(outer), [Fraction(1)])[0]
}

fn shown(span: Span?) -> Text? { span.map(s => "{s.from.to_fixed(2)} to {s.to.to_fixed(2)}") }

fn tenths(from: Int, to: Int) -> Span {
  require from <= to

  Span { from: Fraction(from, 10), to: Fraction(to, 10) }
}

test "a span is cut where two ramps cross" {
  expect shown(tenths(0, 10).where_at_most(ramp_of(0, 8), ramp_of(2, 2))) == "0.00 to 0.25"
  expect shown(tenths(0, 10).where_at_most(ramp_of(2, 2), ramp_of(0, 8))) == "0.25 to 1.00"
  expect shown(tenths(5, 7).where_at_most(ramp_of(2, 2), ramp_of(0, 8))) == "0.50 to 0.70"
  expect shown(tenths(5, 7).where_at_most(ramp_of(0, 8), ramp_of(2, 2))) is none
}

test "ramps that only touch leave one place" {
  expect shown(tenths(0, 10).where_at_most(ramp_of(9, 2), ramp_of(2, 2))) == "1.00 to 1.00"
}

test "parallel ramps leave all or nothing" {
  expect shown(tenths(0, 10).where_at_most(ramp_of(1, 5), ramp_of(1, 5))) == "0.00 to 1.00"
  expect shown(tenths(0, 10).where_at_most(ramp_of(2, 6), ramp_of(1, 5))) is none
}

test "spans are joined only if they meet" {
  expect shown(tenths(1, 3).join(tenths(3, 6))) == "0.10 to 0.60"
  expect shown(tenths(3, 6).join(tenths(1, 3))) == "0.10 to 0.60"
  expect shown(tenths(1, 3).join(tenths(4, 6))) is none
}
