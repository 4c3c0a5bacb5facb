// Stretches of a layer, and exactly where in one a ramp stays at or below another.
import big { Integer }
import ./fraction { Exact, Fraction, whole }
import ./ramp { Ramp }

// The places from one to another, including both. It may be a single place.
pub type Span { pub readonly from: Fraction, pub readonly to: Fraction }
  claim @from.exact().is_at_most(@to.exact())

pub spec fn Span.has(self, place: Exact) -> Bool {
  place.denominator > 0 and @from.exact().is_at_most(place) and place.is_at_most(@to.exact())
}

pub spec fn is_in(place: Exact, span: Span?) -> Bool { span is some(known) and known.has(place) }

pub fn Span.whole_layer() -> Span {
  claim result.from.exact() == whole(0) and result.to.exact() == whole(1)

  Span { from: Fraction(0), to: Fraction(1) }
}

// Returns the part of this span where `low` is at most `high`, or none if there isn't any.
pub fn Span.where_at_most(self, low: Ramp, high: Ramp) -> Span? {
  claim every place: Exact {
    is_in(place, result) == (@has(place) and low.exact_at(place).is_at_most(high.exact_at(place)))
  }

  start = high.start.mul(low.scale).sub(low.start.mul(high.scale))
  change = high.change.mul(low.scale).sub(low.change.mul(high.scale))
  prove every place: Exact {
    if place.denominator > 0 {
      low.exact_at(place).is_at_most(high.exact_at(place))
        == (start.value() * place.denominator + change.value() * place.numerator >= 0)
    }
  } by {
    scaling_keeps_order(
      start.value() * place.denominator + change.value() * place.numerator,
      0,
      place.denominator,
    )
  }

  @where_nonnegative(start, change)
}

// Returns the part of this span where start + change * place isn't negative.
fn Span.where_nonnegative(self, start: Integer, change: Integer) -> Span? {
  claim every place: Exact {
    is_in(place, result)
      == (@has(place) and start.value() * place.denominator + change.value() * place.numerator >= 0)
  }

  if change.sign() > 0 {
    zero = Fraction { numerator: start.neg(), denominator: change }
    between(fraction.larger(@from, zero), @to)
  } else if change.sign() < 0 {
    zero = Fraction { numerator: start, denominator: change.neg() }
    between(@from, fraction.smaller(@to, zero))
  } else if start.sign() >= 0 {
    self
  } else {
    none
  }
}

fn between(from: Fraction, to: Fraction) -> Span? {
  claim every place: Exact {
    is_in(place, result)
      == (place.denominator > 0 and from.exact().is_at_most(place) and place.is_at_most(to.exact()))
  }

  if from.is_at_most(to) { Span { from, to } } else { none }
}

// Returns the two spans as one, or none if something lies between them.
pub fn Span.join(self, other: Span) -> Span? {
  claim if result is some(both) {
    every place: Exact { both.has(place) == (@has(place) or other.has(place)) }
  } by {
    if place.denominator > 0 {
      // A place that's past the end of one span has reached the start of the other.
      fraction.order_of_three(other.from.exact(), @to.exact(), place)

      // The same holds the other way around.
      fraction.order_of_three(@from.exact(), other.to.exact(), place)
    }
  }

  if @to.is_below(other.from) or other.to.is_below(@from) { return none }
  Span { from: fraction.smaller(@from, other.from), to: fraction.larger(@to, other.to) }
}
