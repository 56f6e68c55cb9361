// Adds up samples of any type, with little rounding however many there are.

part of sample

// This many terms are added one after another, since halving them would only cost time.
const run_length = 16

// Adds up each half, and then the two. A running total of floats is rounded once for each term, and
// over thousands of bins that's enough to tint a gray. This is rounded once for each halving.
fn sum_by_halves<N: Sample>(values: [N], weights: [N]) -> N {
  require values.size == weights.size
  decreases values.size

  claim if N.is_exact() { result.exact() == exact_sum(values, weights) }

  if values.size > run_length {
    half = values.size / 2
    proof sum_splits(values, weights, half)
    return sum_by_halves(values[..half], weights[..half])
      .add(sum_by_halves(values[half..], weights[half..]))
  }

  var total = N.zero()
  for i, value in values {
    invariant if N.is_exact() { total.exact() == exact_sum(values[..i], weights[..i]) }

    total = total.add(value.mul(weights[i]))
  }

  total
}

// Adds up weights by the type's own `weighted_sum`, which a caller may have replaced. The two sums
// then round alike, so a mean of values that are at most 1 can't come out above 1.
pub fn total_of<N: Sample>(weights: [N]) -> N {
  claim if N.is_exact() { result.exact() == exact_total(weights) }

  // Most new bins have only a few pieces, and allocating for each would slow rebinning by a third.
  if weights.size <= 4 {
    ones = [N.one(); 4]
    return N.weighted_sum(ones[..weights.size], weights)
  }

  ones = List.filled(weights.size, N.one())
  proof if N.is_exact() { ones_give_total(ones, weights) }
  N.weighted_sum(ones, weights)
}

// What a weighted sum means, for samples that are exact.
internal spec fn exact_sum<N: Sample>(values: [N], weights: [N]) -> Ratio {
  require values.size == weights.size

  if values.is_empty() { return ratio(0, 1) }
  last = values.size - 1
  exact_sum(values[..last], weights[..last]).plus(values[last].exact().times(weights[last].exact()))
}

internal spec fn exact_total<N: Sample>(weights: [N]) -> Ratio {
  if weights.is_empty() { return ratio(0, 1) }
  last = weights.size - 1
  exact_total(weights[..last]).plus(weights[last].exact())
}

proof fn ones_give_total<N: Sample>(ones: [N], weights: [N]) {
  require ones.size == weights.size, every one in ones { one.exact() == ratio(1, 1) }
  decreases ones.size

  claim exact_sum(ones, weights) == exact_total(weights)

  if not ones.is_empty() {
    last = ones.size - 1
    ones_give_total(ones[..last], weights[..last])
    one_changes_nothing(weights[last].exact())
  }
}

proof fn sum_splits<N: Sample>(values: [N], weights: [N], at: Int) {
  require values.size == weights.size, 0 <= at <= values.size
  decreases values.size

  spec before = exact_sum(values[..at], weights[..at])

  claim exact_sum(values, weights) == before.plus(exact_sum(values[at..], weights[at..]))

  if at == values.size {
    zero_laws(before)
  } else {
    last = values.size - 1
    sum_splits(values[..last], weights[..last], at)
    plus_regroups(
      before,
      exact_sum(values[at..last], weights[at..last]),
      values[last].exact().times(weights[last].exact()),
    )
  }
}
