// Temperature and vapor pressure each change at a steady rate across a layer.
import big { Integer }
import ./fraction { Exact, Fraction, exact_sum, whole }

// A place in a layer is a fraction, from 0 at its inner face to 1 at its outer face. The ramp's
// value there is (start + change * place) / scale.
pub data Ramp { start: Integer, change: Integer, scale: Integer } where scale.sign() > 0

pub spec fn is_in_layer(place: Exact) -> Bool {
  0 <= place.numerator <= place.denominator and place.denominator > 0
}

pub spec fn Ramp.exact_at(self, place: Exact) -> Exact {
  Exact {
    numerator: @start.value() * place.denominator + @change.value() * place.numerator,
    denominator: @scale.value() * place.denominator,
  }
}

pub spec fn Ramp.inner(self) -> Exact { @exact_at(whole(0)) }
pub spec fn Ramp.outer(self) -> Exact { @exact_at(whole(1)) }

// The outer value minus the inner one.
pub spec fn Ramp.rise(self) -> Exact {
  Exact { numerator: @change.value(), denominator: @scale.value() }
}

pub fn Ramp.at(self, place: Fraction) -> Fraction {
  claim result.exact() == @exact_at(place.exact())

  Fraction {
    numerator: @start.mul(place.denominator).add(@change.mul(place.numerator)),
    denominator: @scale.mul(place.denominator),
  }
}

pub fn Ramp.level(value: Fraction) -> Ramp {
  claim every place: Exact {
    every x: Exact {
      if place.denominator > 0 {
        result.exact_at(place).is_at_most(x) == value.exact().is_at_most(x)
          and x.is_at_most(result.exact_at(place)) == x.is_at_most(value.exact())
      }
    }
  }

  Ramp { start: value.numerator, change: Integer.from_int(0), scale: value.denominator }
}

pub fn Ramp.plus(self, amount: Fraction) -> Ramp {
  claim every place: Exact {
    result.exact_at(place) == @exact_at(place).plus(amount.exact())
  }

  Ramp {
    start: @start.mul(amount.denominator).add(amount.numerator.mul(@scale)),
    change: @change.mul(amount.denominator),
    scale: @scale.mul(amount.denominator),
  }
}

pub fn Ramp.minus(self, amount: Fraction) -> Ramp {
  claim every place: Exact {
    result.exact_at(place) == @exact_at(place).minus(amount.exact())
  }

  @plus(Fraction { ..amount, numerator: amount.numerator.neg() })
}

pub fn Ramp.times(self, factor: Fraction) -> Ramp {
  claim every place: Exact {
    result.exact_at(place) == @exact_at(place).times(factor.exact())
  }

  Ramp {
    start: @start.mul(factor.numerator),
    change: @change.mul(factor.numerator),
    scale: @scale.mul(factor.denominator),
  }
}

// The ramps lead from one value to the other, with no jumps.
pub spec fn connects(ramps: [Ramp], from: Exact, to: Exact) -> Bool {
  ramps.size > 0
    and ramps[0].inner().equals(from)
    and ramps[ramps.size - 1].outer().equals(to)
    and every i in 1..ramps.size { ramps[i - 1].outer() == ramps[i].inner() }
}

pub spec fn are_in_proportion(
  a: Ramp,
  a_resistance: Fraction,
  b: Ramp,
  b_resistance: Fraction,
) -> Bool {
  a.rise().times(b_resistance.exact()).equals(b.rise().times(a_resistance.exact()))
}

// Each ramp takes a share of the difference that's in proportion to its resistance.
pub spec fn is_steady_flow(ramps: [Ramp], from: Exact, to: Exact, resistances: [Fraction]) -> Bool {
  ramps.size == resistances.size and connects(ramps, from, to) and every i in 0..ramps.size {
    every j in 0..ramps.size {
      are_in_proportion(ramps[i], resistances[i], ramps[j], resistances[j])
    }
  }
}

// Neither face goes beyond the two values.
pub spec fn Ramp.stays_between(self, from: Exact, to: Exact) -> Bool {
  is_between(@inner(), from, to) and is_between(@outer(), from, to)
}

pub spec fn is_between(value: Exact, a: Exact, b: Exact) -> Bool {
  (a.is_at_most(value) and value.is_at_most(b)) or (b.is_at_most(value) and value.is_at_most(a))
}

// Returns a ramp for each of the resistances, which lie one after another between `from` and `to`.
pub fn across(from: Fraction, to: Fraction, resistances: [Fraction]) -> List<Ramp> {
  require resistances.all(resistance => resistance.numerator.sign() >= 0)
  require resistances.any(resistance => resistance.numerator.sign() > 0)
  claim is_steady_flow(result, from.exact(), to.exact(), resistances)
  claim every ramp in result { ramp.stays_between(from.exact(), to.exact()) }

  common = fraction.share_denominator(resistances)
  ramps = split_by_weights(from, to, common.numerators)
  prove every i in 0..ramps.size {
    every j in 0..ramps.size {
      are_in_proportion(ramps[i], resistances[i], ramps[j], resistances[j])
    }
  } by {
    weights_keep_proportion(
      ramps[i],
      resistances[i],
      common.numerators[i].value(),
      ramps[j],
      resistances[j],
      common.numerators[j].value(),
      to.exact().minus(from.exact()).numerator,
      common.denominator.value(),
    )
  }

  ramps
}

fn split_by_weights(from: Fraction, to: Fraction, weights: [Integer]) -> List<Ramp> {
  proved require every weight in weights { weight.value() >= 0 }
  proved require any weight in weights { weight.value() > 0 }
  claim result.size == weights.size and connects(result, from.exact(), to.exact())
  claim every ramp in result { ramp.stays_between(from.exact(), to.exact()) }
  claim every i, ramp in result {
    ramp.scale == result[0].scale
      and ramp.change.value() == to.exact().minus(from.exact()).numerator * weights[i].value()
  }

  total = fraction.sum_of(weights)
  rise = to.minus(from)
  scale = rise.denominator.mul(total)
  var start = from.numerator.mul(to.denominator).mul(total), ramps = List<Ramp>()
  spec first = start.value()
  for done, weight in weights {
    invariant ramps.size == done
    invariant start.value() == first + rise.numerator.value() * exact_sum(weights[..done])
    invariant every i, ramp in ramps {
      ramp.scale == scale and ramp.change.value() == rise.numerator.value() * weights[i].value()
    }

    invariant every ramp in ramps { ramp.stays_between(from.exact(), to.exact()) }
    invariant if done > 0 {
      ramps[0].start.value() == first and ramps[done - 1].end() == start.value()
    }

    invariant every i in 1..done { ramps[i - 1].end() == ramps[i].start.value() }

    change = rise.numerator.mul(weight)
    proof share_is_between(
      from.exact(),
      to.exact(),
      exact_sum(weights[..done]),
      total.value(),
      Ramp { start, change, scale }.inner(),
    )
    proof share_is_between(
      from.exact(),
      to.exact(),
      exact_sum(weights[..done + 1]),
      total.value(),
      Ramp { start, change, scale }.outer(),
    )
    ramps.push(Ramp { start, change, scale })
    start = start.add(change)
  }

  prove ramps[0].inner().equals(from.exact())
  prove start.value() == first + rise.numerator.value() * total.value()
  prove start.value() == to.numerator.value() * from.denominator.value() * total.value()
  prove ramps[ramps.size - 1].outer()
    == Exact { numerator: start.value(), denominator: scale.value() }
  prove start.value() * to.denominator.value() == to.numerator.value() * scale.value()
  ramps
}

spec fn Ramp.end(self) -> Int { @start.value() + @change.value() }

proof fn weights_keep_proportion(
  a: Ramp,
  a_resistance: Fraction,
  a_weight: Int,
  b: Ramp,
  b_resistance: Fraction,
  b_weight: Int,
  rise: Int,
  denominator: Int,
) {
  require a.scale == b.scale, denominator > 0
  require a.change.value() == rise * a_weight, b.change.value() == rise * b_weight
  require a_resistance.exact().equals(Exact { numerator: a_weight, denominator })
  require b_resistance.exact().equals(Exact { numerator: b_weight, denominator })
  claim are_in_proportion(a, a_resistance, b, b_resistance)

  (x, y) = (a_resistance.exact(), b_resistance.exact())
  factor = rise * a.scale.value()

  // A weight is its resistance times the common denominator.
  multiply_both_sides(x.numerator * denominator, a_weight * x.denominator, factor * y.numerator)

  // So is the other one.
  multiply_both_sides(y.numerator * denominator, b_weight * y.denominator, factor * x.numerator)
}

// `value` is part / total of the way from one value to the other.
proof fn share_is_between(from: Exact, to: Exact, part: Int, total: Int, value: Exact) {
  require from.denominator > 0, to.denominator > 0, 0 <= part <= total
  require value.numerator
    == from.numerator * to.denominator * total + to.minus(from).numerator * part
  require value.denominator == to.minus(from).denominator * total
  claim is_between(value, from, to)

  rise = to.minus(from).numerator

  // The step from `from` to the value has the sign of the whole rise.
  scaling_keeps_order(rise, 0, part * from.denominator)

  // So has the step from the value to `to`.
  scaling_keeps_order(rise, 0, (total - part) * to.denominator)
}

// A bound that holds at both faces of a layer holds at each place between them.
pub proof fn faces_bound_ramp(ramp: Ramp, bound: Exact, place: Exact) {
  require bound.denominator > 0, is_in_layer(place)
  claim if bound.is_at_most(ramp.inner()) and bound.is_at_most(ramp.outer()) {
    bound.is_at_most(ramp.exact_at(place))
  }

  claim if ramp.inner().is_at_most(bound) and ramp.outer().is_at_most(bound) {
    ramp.exact_at(place).is_at_most(bound)
  }

  level = bound.numerator * ramp.scale.value()
  scaling_keeps_order(
    ramp.start.value() * bound.denominator,
    level,
    place.denominator - place.numerator,
  )
  scaling_keeps_order(ramp.end() * bound.denominator, level, place.numerator)
}
