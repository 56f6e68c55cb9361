// Adds up samples, however many there are.

part of sample

// This many terms are added one after another, since halving them would only cost time.
const run_length = 16

// Adds up each half, and then the two. A running total of floats is rounded once for each term, and
// over thousands of bins that's enough to tint a gray. This is rounded once for each halving.
internal fn sum_by_halves<N: Sample>(terms: [N]) -> N {
  decreases terms.size

  claim if N.is_exact() { result.exact() == exact_sum(terms) }

  if terms.size > run_length {
    half = terms.size / 2
    proof sum_splits(terms, half)
    return sum_by_halves(terms[..half]).add(sum_by_halves(terms[half..]))
  }

  var total = N.zero()
  for i, term in terms {
    invariant if N.is_exact() { total.exact() == exact_sum(terms[..i]) }

    total = total.add(term)
  }

  total
}

// What a sum means, for samples that are exact.
internal spec fn exact_sum<N: Sample>(terms: [N]) -> Ratio {
  last = terms.last() else return ratio(0, 1)
  exact_sum(terms[..terms.size - 1]).plus(last.exact())
}

proof fn sum_splits<N: Sample>(terms: [N], at: Int) {
  require 0 <= at <= terms.size
  decreases terms.size

  claim exact_sum(terms) == exact_sum(terms[..at]).plus(exact_sum(terms[at..]))

  if at == terms.size {
    zero_laws(exact_sum(terms))
  } else {
    last = terms.size - 1
    sum_splits(terms[..last], at)
    plus_regroups(exact_sum(terms[..at]), exact_sum(terms[at..last]), terms[last].exact())
  }
}
