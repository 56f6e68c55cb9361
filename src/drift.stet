// Metamerism: two surfaces that match under one light, and not under another.

part of observer

// A light that parts a pair. `light` is its index in the list that was given.
pub data Drift<N: Sample = F64> { light: Int, difference: N }

// Returns how far apart two surfaces look under a light, from 0 for a match to 1 for black against
// white. It's the widest gap in any channel, as a share of the widest that any two surfaces could
// have there. So it doesn't depend on the light's brightness or a channel's units, much as an eye
// adapts to the light. A channel that the light doesn't reach sees no gap.
pub fn Observer.difference(
  self,
  first: Surface<N>,
  second: Surface<N>,
  light: Light<N>,
  extension: Extension? = none,
) -> N fails Problem {
  claim if succeeds and extension is none {
    @is_inside(first.range()) and @is_inside(second.range()) and @is_inside(light.range())
  }

  density = light.density.over(@span, extension)
  gaps = first.reflectance.over(@span, extension)
    .combine(second.reflectance, extension, (a, b) => a.sub(b))

  var worst = N.zero()
  for channel in @channels {
    weights = channel.product(density, none)

    // Both areas are taken on the same bins, so that rounding can't push their ratio above 1.
    widest = weights.combine(gaps, none, (weight, _) => magnitude(weight)).area()
    if widest.is_zero() { continue }

    share = magnitude(weights.product(gaps, none).area()).div(widest)
    if worst.is_at_most(share) { worst = share }
  }

  worst
}

// Returns each of `lights` under which the pair's difference is above the tolerance, in order. It
// fails with `:no_match` if the pair differs by that much even under `matched_under`.
pub fn Observer.drifts(
  self,
  first: Surface<N>,
  second: Surface<N>,
  matched_under: Light<N>,
  lights: [Light<N>],
  tolerance: N,
  extension: Extension? = none,
) -> List<Drift<N>> fails Problem {
  claim if succeeds {
    every drift in result { 0 <= drift.light < lights.size }
  }

  claim if succeeds {
    every i, light in lights {
      if @difference(first, second, light, extension) returns difference {
        result.any(drift => drift.light == i) == not difference.never_exceeds(tolerance)
      }
    }
  }

  if not is_amount(tolerance) { fail :bad_amount }
  if not @difference(first, second, matched_under, extension).is_at_most(tolerance) {
    fail :no_match
  }

  var drifts = List<Drift<N>>()
  for i, light in lights {
    invariant every drift in drifts { 0 <= drift.light < i }

    difference = @difference(first, second, light, extension)
    if not difference.is_at_most(tolerance) { drifts.push(Drift { light: i, difference }) }
  }

  drifts
}
