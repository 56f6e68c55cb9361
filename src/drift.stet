// Metamerism: two surfaces that match under one light, and not under another.

part of observer

// A light that parts a pair. `light` is its index in the list that was given.
pub data Drift<N: Sample = F64> { light: Int, difference: N }

// Returns each of `lights` under which the pair's difference is above the tolerance, in order. It
// fails with `:no_match` if the pair differs by that much even under `matched_under`.
pub fn Observer.drifts(
  self,
  first: Surface<N>,
  second: Surface<N>,
  matched_under: Light<N>,
  lights: [Light<N>],
  tolerance: N,
  extension: Extension? = none,
) -> List<Drift<N>> fails Problem {
  claim if succeeds {
    every drift in result { 0 <= drift.light < lights.size }
  }

  claim if succeeds {
    every i, light in lights {
      if @difference(first, second, light, extension) returns difference {
        result.any(drift => drift.light == i) == not difference.never_exceeds(tolerance)
      }
    }
  }

  if not is_amount(tolerance) { fail :bad_amount }
  if not @difference(first, second, matched_under, extension).is_at_most(tolerance) {
    fail :no_match
  }

  var drifts = List<Drift<N>>()
  for i, light in lights {
    invariant every drift in drifts { 0 <= drift.light < i }

    difference = @difference(first, second, light, extension)
    if not difference.is_at_most(tolerance) { drifts.push(Drift { light: i, difference }) }
  }

  drifts
}
