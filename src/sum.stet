// Adds up weighted samples, however many or long they are.

part of sample

// This many terms are added one after another, since halving them would only cost time.
const run_length = 16

// A fraction is slow to reduce if its denominator has more bits than this.
const long_bits = 1024

// A ratio of about this many digits is short, and costs little to look for.
const short_digits = 100

// Adds up each half, and then the two. A running total of floats is rounded once for each term, and
// over thousands of bins that's enough to tint a gray. This is rounded once for each halving.
fn sum_by_halves<N: Sample>(values: [N], weights: [N]) -> N {
  require values.size == weights.size
  decreases values.size

  claim if N.is_exact() { result.exact() == exact_sum(values, weights) }

  if values.size > run_length {
    half = values.size / 2
    proof sum_splits(values, weights, half)
    return sum_by_halves(values[..half], weights[..half])
      .add(sum_by_halves(values[half..], weights[half..]))
  }

  var total = N.zero()
  for i, value in values {
    invariant if N.is_exact() { total.exact() == exact_sum(values[..i], weights[..i]) }

    total = total.add(value.mul(weights[i]))
  }

  total
}

// Adds up weights by the type's own `weighted_sum`, which a caller may have replaced. The two sums
// then round alike, so a mean of values that are at most 1 can't come out above 1.
pub fn total_of<N: Sample>(weights: [N]) -> N {
  claim if N.is_exact() { result.exact() == exact_total(weights) }

  // Most new bins have only a few pieces, and allocating for each would slow rebinning by a third.
  if weights.size <= 4 {
    ones = [N.one(); 4]
    proof if N.is_exact() { ones_give_total(ones[..weights.size], weights) }
    return N.weighted_sum(ones[..weights.size], weights)
  }

  ones = List.filled(weights.size, N.one())
  proof if N.is_exact() { ones_give_total(ones, weights) }
  N.weighted_sum(ones, weights)
}

// Reducing takes time with the square of a fraction's length, and a light that was scaled by a
// response is long in every bin. So a sum of long values is only reduced once, at the end.
fn sum_of_fractions(values: [Fraction], weights: [Fraction]) -> Fraction {
  require values.size == weights.size

  claim result.exact() == exact_sum(values, weights)

  long = values.first_where(value => is_long(value)) else return sum_by_halves(values, weights)
  unreduced_sum(values, weights).reduced_like(long)
}

fn is_long(number: Fraction) -> Bool { number.denominator.magnitude.bit_length() > long_bits }

type Unreduced { numerator: Integer, denominator: Integer }
  claim @denominator.value() > 0

fn unreduced_sum(values: [Fraction], weights: [Fraction]) -> Unreduced {
  require values.size == weights.size, not values.is_empty()
  decreases values.size

  claim result.exact() == exact_sum(values, weights)

  if values is [value] and weights is [weight] {
    proof arithmetic(value.top(), value.bottom(), weight.top(), weight.bottom())
    proof zero_laws(value.exact().times(weight.exact()))
    return Unreduced {
      numerator: value.numerator.mul(weight.numerator),
      denominator: value.denominator.mul(weight.denominator),
    }
  }

  half = values.size / 2
  proof sum_splits(values, weights, half)
  unreduced_sum(values[..half], weights[..half]).add(unreduced_sum(values[half..], weights[half..]))
}

fn Unreduced.add(self, other: Unreduced) -> Unreduced {
  claim result.exact() == @exact().plus(other.exact()) by {
    arithmetic(@top(), @bottom(), other.top(), other.bottom())
    same_ratio(
      result.top(),
      result.bottom(),
      @top() * other.bottom() + other.top() * @bottom(),
      @bottom() * other.bottom(),
    )
  }

  // A common factor is quick to find if it's most of both numbers.
  common = @denominator.magnitude.gcd(other.denominator.magnitude).to_integer()
  (own, theirs) = (without(@denominator, common), without(other.denominator, common))
  Unreduced {
    numerator: @numerator.mul(theirs).add(other.numerator.mul(own)),
    denominator: @denominator.mul(theirs),
  }
}

// The sum of a few values that share their long factors, as a new bin's pieces do, is a short
// multiple of any one of them. Reducing that multiple is much quicker than reducing the sum.
fn Unreduced.reduced_like(self, value: Fraction) -> Fraction {
  require not value.is_zero()

  claim result.exact() == @exact() by {
    same_ratio(result.top(), result.bottom(), @top(), @bottom())
  }

  if not has_short_ratio(@numerator, value.numerator) {
    return Fraction.from_integers(@numerator, @denominator)
  }

  multiple = Fraction.from_integers(@numerator, value.numerator)
    .mul(Fraction.from_integers(value.denominator, @denominator))
  reduced = multiple.mul(value)
  proof value_cancels(self, value, multiple, reduced)
  reduced
}

// Euclid's algorithm takes about two steps for each digit of a ratio in lowest terms.
fn has_short_ratio(first: Integer, second: Integer) -> Bool {
  var dividend = first, divisor = second
  for _ in 0..2 * short_digits {
    division = dividend.div_rem_floor(divisor) else return true
    dividend = replace(edit divisor, division.remainder)
  }

  false
}

spec fn Unreduced.exact(self) -> Ratio { ratio(@top(), @bottom()) }
spec fn Unreduced.top(self) -> Int { @numerator.value() }
spec fn Unreduced.bottom(self) -> Int { @denominator.value() }

// What a weighted sum means, for samples that are exact.
internal spec fn exact_sum<N: Sample>(values: [N], weights: [N]) -> Ratio {
  require values.size == weights.size

  if values.is_empty() { return ratio(0, 1) }
  last = values.size - 1
  exact_sum(values[..last], weights[..last]).plus(values[last].exact().times(weights[last].exact()))
}

internal spec fn exact_total<N: Sample>(weights: [N]) -> Ratio {
  if weights.is_empty() { return ratio(0, 1) }
  last = weights.size - 1
  exact_total(weights[..last]).plus(weights[last].exact())
}

proof fn ones_give_total<N: Sample>(ones: [N], weights: [N]) {
  require ones.size == weights.size, every one in ones { one.exact() == ratio(1, 1) }
  decreases ones.size

  claim exact_sum(ones, weights) == exact_total(weights)

  if not ones.is_empty() {
    last = ones.size - 1
    ones_give_total(ones[..last], weights[..last])
    one_changes_nothing(weights[last].exact())
  }
}

proof fn sum_splits<N: Sample>(values: [N], weights: [N], at: Int) {
  require values.size == weights.size, 0 <= at <= values.size
  decreases values.size

  spec before = exact_sum(values[..at], weights[..at])

  claim exact_sum(values, weights) == before.plus(exact_sum(values[at..], weights[at..]))

  if at == values.size {
    zero_laws(before)
  } else {
    last = values.size - 1
    sum_splits(values[..last], weights[..last], at)
    plus_regroups(
      before,
      exact_sum(values[at..last], weights[at..last]),
      values[last].exact().times(weights[last].exact()),
    )
  }
}

proof fn value_cancels(sum: Unreduced, value: Fraction, multiple: Fraction, product: Fraction) {
  require multiple.is_ratio(sum.top() * value.bottom(), sum.bottom() * value.top())
  require product.is_ratio(multiple.top() * value.top(), multiple.bottom() * value.bottom())

  claim product.is_ratio(sum.top(), sum.bottom())

  both = multiple.bottom() * value.bottom()
  prove both > 0
  prove (product.top() * sum.bottom() - sum.top() * product.bottom()) * both == 0
}
