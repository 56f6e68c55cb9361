// Fractions that needn't be in lowest terms, so that a long sum only has to be reduced once.

part of fraction

// A ratio of about this many digits is short, and costs little to look for.
const short_digits = 100

internal type Unreduced { numerator: Integer, denominator: Integer }
  claim @denominator.value() > 0

internal fn Unreduced.product(first: Fraction, second: Fraction) -> Unreduced {
  claim result.exact() == first.exact().times(second.exact()) by {
    arithmetic(first.top(), first.bottom(), second.top(), second.bottom())
  }

  Unreduced {
    numerator: first.numerator.mul(second.numerator),
    denominator: first.denominator.mul(second.denominator),
  }
}

internal fn Unreduced.add(self, other: Unreduced) -> Unreduced {
  claim result.exact() == @exact().plus(other.exact()) by {
    arithmetic(@top(), @bottom(), other.top(), other.bottom())
    same_ratio(
      result.top(),
      result.bottom(),
      @top() * other.bottom() + other.top() * @bottom(),
      @bottom() * other.bottom(),
    )
  }

  sum = over_common_denominator(@numerator, @denominator, other.numerator, other.denominator)
  Unreduced { numerator: sum.numerator, denominator: @denominator.mul(sum.theirs) }
}

// The sum of a few values that share their long factors, as a new bin's pieces do, is a short
// multiple of any one of them. Reducing that multiple is much quicker than reducing the sum.
internal fn Unreduced.reduced_like(self, value: Fraction) -> Fraction {
  require not value.is_zero()

  claim result.exact() == @exact() by {
    same_ratio(result.top(), result.bottom(), @top(), @bottom())
  }

  if not has_short_ratio(@numerator, value.numerator) {
    return Fraction.from_integers(@numerator, @denominator)
  }

  multiple = Fraction.from_integers(@numerator, value.numerator)
    .mul(Fraction.from_integers(value.denominator, @denominator))
  reduced = multiple.mul(value)
  proof value_cancels(self, value, multiple, reduced)
  reduced
}

// Euclid's algorithm takes about two steps for each digit of a ratio in lowest terms.
fn has_short_ratio(first: Integer, second: Integer) -> Bool {
  var dividend = first, divisor = second
  for _ in 0..2 * short_digits {
    division = dividend.div_rem_floor(divisor) else return true
    dividend = replace(edit divisor, division.remainder)
  }

  false
}

internal spec fn Unreduced.exact(self) -> Ratio { ratio(@top(), @bottom()) }
spec fn Unreduced.top(self) -> Int { @numerator.value() }
spec fn Unreduced.bottom(self) -> Int { @denominator.value() }

proof fn value_cancels(sum: Unreduced, value: Fraction, multiple: Fraction, product: Fraction) {
  require multiple.is_ratio(sum.top() * value.bottom(), sum.bottom() * value.top())
  require product.is_ratio(multiple.top() * value.top(), multiple.bottom() * value.bottom())

  claim product.is_ratio(sum.top(), sum.bottom())

  both = multiple.bottom() * value.bottom()
  prove both > 0
  prove (product.top() * sum.bottom() - sum.top() * product.bottom()) * both == 0
}
