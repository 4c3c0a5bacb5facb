// Exact fractions. Whether vapor pressure reaches saturation can come down to a tie, so nothing is
// rounded until it's shown.
import big { Integer }

// A number as the designer writes it.
pub type Figure = Decimal(9)
pub type Positive = Figure where it > 0

pub const figure_scale = 1_000_000_000

pub fn plain(figure: Figure) -> Text { figure.text().without_trailing_zeros() }

// Fractions aren't reduced, so compare them with `is_at_most` or `is_below`, and not with `==`.
pub data Fraction { numerator: Integer, denominator: Integer } where denominator.sign() > 0

// A fraction in claims, with the arithmetic that's taught in school.
pub spec data Exact { numerator: Int, denominator: Int }

pub spec fn whole(n: Int) -> Exact { Exact { numerator: n, denominator: 1 } }

pub spec fn exactly(figure: Figure) -> Exact {
  Exact { numerator: figure.units, denominator: figure_scale }
}

pub spec fn Exact.plus(self, other: Exact) -> Exact {
  Exact {
    numerator: @numerator * other.denominator + other.numerator * @denominator,
    denominator: @denominator * other.denominator,
  }
}

pub spec fn Exact.minus(self, other: Exact) -> Exact {
  Exact {
    numerator: @numerator * other.denominator - other.numerator * @denominator,
    denominator: @denominator * other.denominator,
  }
}

pub spec fn Exact.times(self, other: Exact) -> Exact {
  Exact { numerator: @numerator * other.numerator, denominator: @denominator * other.denominator }
}

pub spec fn Exact.over(self, other: Exact) -> Exact {
  Exact { numerator: @numerator * other.denominator, denominator: @denominator * other.numerator }
}

// Both denominators have to be positive.
pub spec fn Exact.is_at_most(self, other: Exact) -> Bool {
  @numerator * other.denominator <= other.numerator * @denominator
}

pub spec fn Exact.equals(self, other: Exact) -> Bool {
  @numerator * other.denominator == other.numerator * @denominator
}

pub spec fn Fraction.exact(self) -> Exact {
  Exact { numerator: @numerator.value(), denominator: @denominator.value() }
}

pub fn Fraction.new(numerator: Int, denominator: Int = 1) -> Fraction {
  require denominator > 0
  claim result.exact() == Exact { numerator, denominator }

  Fraction { numerator: Integer.from_int(numerator), denominator: Integer.from_int(denominator) }
}

pub fn Fraction.from_figure(figure: Figure) -> Fraction {
  claim result.exact() == exactly(figure)

  Fraction(figure.units, figure_scale)
}

pub fn Fraction.plus(self, other: Fraction) -> Fraction {
  claim result.exact() == @exact().plus(other.exact())

  Fraction {
    numerator: @numerator.mul(other.denominator).add(other.numerator.mul(@denominator)),
    denominator: @denominator.mul(other.denominator),
  }
}

pub fn Fraction.minus(self, other: Fraction) -> Fraction {
  claim result.exact() == @exact().minus(other.exact())

  Fraction {
    numerator: @numerator.mul(other.denominator).sub(other.numerator.mul(@denominator)),
    denominator: @denominator.mul(other.denominator),
  }
}

pub fn Fraction.times(self, other: Fraction) -> Fraction {
  claim result.exact() == @exact().times(other.exact())

  Fraction {
    numerator: @numerator.mul(other.numerator),
    denominator: @denominator.mul(other.denominator),
  }
}

pub fn Fraction.over(self, divisor: Fraction) -> Fraction {
  require divisor.numerator.sign() > 0
  claim result.exact() == @exact().over(divisor.exact())

  Fraction {
    numerator: @numerator.mul(divisor.denominator),
    denominator: @denominator.mul(divisor.numerator),
  }
}

pub fn Fraction.is_at_most(self, other: Fraction) -> Bool {
  claim result == @exact().is_at_most(other.exact())

  @numerator.mul(other.denominator).compare(other.numerator.mul(@denominator)) <= 0
}

pub fn Fraction.is_below(self, other: Fraction) -> Bool { not other.is_at_most(self) }

// Returns the same number in lowest terms, for one that's carried through many steps.
pub fn Fraction.reduced(self) -> Fraction {
  common = @numerator.magnitude.gcd(@denominator.magnitude).to_integer()
  Fraction {
    numerator: divide_exactly(@numerator, common),
    denominator: divide_exactly(@denominator, common),
  }
}

fn divide_exactly(number: Integer, divisor: Integer) -> Integer {
  division = number.div_rem_floor(divisor) else panic("a common divisor isn't zero")
  division.quotient
}

pub fn smaller(a: Fraction, b: Fraction) -> Fraction {
  claim result == a or result == b
  claim every x: Exact {
    if x.denominator > 0 {
      x.is_at_most(result.exact()) == (x.is_at_most(a.exact()) and x.is_at_most(b.exact()))
        and result.exact().is_at_most(x) == (a.exact().is_at_most(x) or b.exact().is_at_most(x))
    }
  }

  if a.is_at_most(b) { a } else { b }
}

pub fn larger(a: Fraction, b: Fraction) -> Fraction {
  claim result == a or result == b
  claim every x: Exact {
    if x.denominator > 0 {
      x.is_at_most(result.exact()) == (x.is_at_most(a.exact()) or x.is_at_most(b.exact()))
        and result.exact().is_at_most(x) == (a.exact().is_at_most(x) and b.exact().is_at_most(x))
    }
  }

  if a.is_at_most(b) { b } else { a }
}

// The order of fractions is transitive, whichever way three of them lie.
pub proof fn order_of_three(a: Exact, b: Exact, c: Exact) {
  require a.denominator > 0, b.denominator > 0, c.denominator > 0
  claim is_transitive(a, b, c) and is_transitive(a, c, b) and is_transitive(b, a, c)
  claim is_transitive(b, c, a) and is_transitive(c, a, b) and is_transitive(c, b, a)
}

pub spec fn is_transitive(a: Exact, b: Exact, c: Exact) -> Bool {
  if a.is_at_most(b) and b.is_at_most(c) { a.is_at_most(c) } else { true }
}

pub data CommonFractions { numerators: List<Integer>, denominator: Integer }

// Rewrites the fractions over one denominator. It only grows when it has to, so that many layers of
// a few materials keep it short.
pub fn share_denominator(fractions: [Fraction]) -> CommonFractions {
  claim result.numerators.size == fractions.size and result.denominator.value() > 0
  claim every i, numerator in result.numerators {
    is_rewritten(fractions[i], numerator, result.denominator)
  }

  var numerators = List<Integer>(), denominator = Integer.from_int(1)
  for done, fraction in fractions {
    invariant numerators.size == done and denominator.value() > 0
    invariant every i, numerator in numerators {
      is_rewritten(fractions[i], numerator, denominator)
    }

    division =
      denominator.div_rem_floor(fraction.denominator) else panic("a denominator isn't zero")
    if division.remainder.is_zero() {
      numerators.push(fraction.numerator.mul(division.quotient))
    } else {
      spec before = numerators
      numerators = scale_all(numerators, fraction.denominator)
      prove every i in 0..done {
        fractions[i].numerator.value() * (denominator.value() * fraction.denominator.value())
          == numerators[i].value() * fractions[i].denominator.value()
      } by {
        multiply_both_sides(
          fractions[i].numerator.value() * denominator.value(),
          before[i].value() * fractions[i].denominator.value(),
          fraction.denominator.value(),
        )
      }

      numerators.push(fraction.numerator.mul(denominator))
      denominator = denominator.mul(fraction.denominator)
    }
  }

  CommonFractions { numerators, denominator }
}

fn scale_all(numbers: [Integer], factor: Integer) -> List<Integer> {
  claim result.size == numbers.size
  claim every i, scaled in result { scaled.value() == numbers[i].value() * factor.value() }

  var products = List<Integer>()
  for number in numbers { products.push(number.mul(factor)) }
  products
}

pub spec fn is_rewritten(fraction: Fraction, numerator: Integer, denominator: Integer) -> Bool {
  fraction.exact().equals(Exact { numerator: numerator.value(), denominator: denominator.value() })
}

pub fn sum_of(numbers: [Integer]) -> Integer {
  claim result.value() == exact_sum(numbers)
  claim if every number in numbers { number.value() >= 0 } {
    result.value() >= 0 and every number in numbers { number.value() <= result.value() }
  }

  var total = Integer.from_int(0)
  for number in numbers { total = total.add(number) }
  total
}

pub spec fn exact_sum(numbers: [Integer]) -> Int { numbers.sum(number => number.value()) }

// Adding many fractions by `plus` would multiply all their denominators together.
pub fn total(fractions: [Fraction]) -> Fraction {
  common = share_denominator(fractions)
  Fraction { numerator: sum_of(common.numerators), denominator: common.denominator }
}

pub fn Fraction.to_float(self) -> F64 {
  @numerator.divide_to_float(@denominator) else panic("a wall's numbers fit in a float")
}

// Writes the number with this many decimal places. A number that rounds to zero has no sign.
pub fn Fraction.to_fixed(self, places: Size, rounding: Round = :half_up) -> Text {
  require places > 0

  scaled = @numerator.mul(Integer.from_int(10).pow(places))
  units = scaled.div_rounded(@denominator, rounding) else panic("a denominator isn't zero")
  digits = units.magnitude.decimal().pad_start(places + 1, '0')
  point = digits.size - places
  sign = if units.negative { "-" } else { "" }
  "{sign}{digits[..point]}.{digits[point..]}"
}
