// Metamerism: two surfaces that match under one light, and not under another.

part of observer

// A light that parts a pair. `light` is its index in the list that was given.
pub data Drift<N: Sample = F64> { light: Int, difference: N }

// Returns each of `lights` under which the pair's difference is above the tolerance, in order. It
// fails with `:no_match` if the pair differs by that much even under `matched_under`.
pub fn Observer.drifts(
  self,
  first: Surface<N>,
  second: Surface<N>,
  matched_under: Light<N>,
  lights: [Light<N>],
  tolerance: N,
  extension: Extension? = none,
) -> List<Drift<N>> fails Problem {
  spec is_short = @needs_a_guess(first, second, matched_under, extension)
    or any light in lights { @needs_a_guess(first, second, light, extension) }

  claim (fails :bad_amount) == not is_amount(tolerance)
  claim if is_short { fails } else { never (fails :uncovered(_, _)) }
  claim if is_amount(tolerance)
      and @difference(first, second, matched_under, extension) returns difference {
    (fails :no_match) == not difference.never_exceeds(tolerance)
  }

  claim if fails {
    fails :bad_amount
      or fails :no_match
      or fails :uncovered(_, _)
      or (fails :overflow and not N.is_exact())
  }

  // Each drift has its own light's difference, and they're in order, with none twice.
  claim if succeeds {
    every drift in result {
      0 <= drift.light < lights.size
        and @difference(first, second, lights[drift.light], extension) returns difference
        and identical(drift.difference, difference)
    }
  }

  claim if succeeds {
    every i in 1..result.size { result[i - 1].light < result[i].light }
  }

  claim if succeeds {
    every i, light in lights {
      @difference(first, second, light, extension) returns difference
        and result.any(drift => drift.light == i) == not difference.never_exceeds(tolerance)
    }
  }

  if not is_amount(tolerance) { fail :bad_amount }
  if not @difference(first, second, matched_under, extension).is_at_most(tolerance) {
    fail :no_match
  }

  var drifts = List<Drift<N>>()
  for i, light in lights {
    invariant every drift in drifts { 0 <= drift.light < i }

    difference = @difference(first, second, light, extension)
    if not difference.is_at_most(tolerance) { drifts.push(Drift { light: i, difference }) }
  }

  drifts
}
