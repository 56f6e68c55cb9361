// Adds up fractions of thousands of digits, which are too slow to reduce after every term.

part of sample

// A fraction is slow to reduce if its denominator has more bits than this.
const long_bits = 1024

// Reducing takes time with the square of a fraction's length, and a light that was scaled by a
// response is long in every bin. So a sum of long values is only reduced once, at the end.
fn sum_of_fractions(values: [Fraction], weights: [Fraction]) -> Fraction {
  require values.size == weights.size

  claim result.exact() == exact_sum(values, weights)

  long = values.first_where(value => is_long(value)) else return sum_by_halves(values, weights)
  unreduced_sum(values, weights).reduced_like(long)
}

fn is_long(number: Fraction) -> Bool { number.denominator.magnitude.bit_length() > long_bits }

fn unreduced_sum(values: [Fraction], weights: [Fraction]) -> Unreduced {
  require values.size == weights.size, not values.is_empty()
  decreases values.size

  claim result.exact() == exact_sum(values, weights)

  if values is [value] and weights is [weight] {
    proof zero_laws(value.exact().times(weight.exact()))
    return Unreduced.product(value, weight)
  }

  half = values.size / 2
  proof sum_splits(values, weights, half)
  unreduced_sum(values[..half], weights[..half]).add(unreduced_sum(values[half..], weights[half..]))
}
