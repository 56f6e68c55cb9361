// How far apart two surfaces look to an observer.

part of observer

// Returns how far apart two surfaces look under a light, from 0 for a match to 1 for black against
// white. It's the widest gap in any channel, as a share of the widest that any two surfaces could
// have there. So it doesn't depend on the light's brightness or a channel's units, much as an eye
// adapts to the light. A channel that the light doesn't reach sees no gap.
pub fn Observer.difference(
  self,
  first: Surface<N>,
  second: Surface<N>,
  light: Light<N>,
  extension: Extension? = none,
) -> N fails Problem {
  claim (fails :uncovered(_, _)) == @needs_a_guess(first, second, light, extension)
  claim if fails {
    fails :uncovered(_, _) or (fails :overflow and not N.is_exact())
  }

  claim if succeeds { @is_difference(result, first, second, light, extension) }

  density = light.density.over(@span, extension)
  gaps = gaps_between(first, second, @span, extension)
  @worst_difference(density, gaps)
}

fn gaps_between<N: Sample>(
  first: Surface<N>,
  second: Surface<N>,
  range: Range,
  extension: Extension?,
) -> Curve<N> fails Problem {
  claim (fails :uncovered(_, _))
    == not (first.reflectance.reaches(range, extension)
      and second.reflectance.reaches(range, extension))
  claim if fails {
    fails :uncovered(_, _) or (fails :overflow and not N.is_exact())
  }

  claim if succeeds {
    result.range() == range and is_gap(result, first, second, range, extension)
  }

  first.reflectance.over(range, extension)
    .combine(second.reflectance, extension, (a, b) => a.sub(b))
}

fn Observer.worst_difference(self, density: Curve<N>, gaps: Curve<N>) -> N fails Problem {
  proved require density.range() == @span, gaps.range() == @span

  claim if succeeds {
    @is_worst(result, density, gaps)
  } else {
    fails :overflow and not N.is_exact()
  }

  var worst = N.zero()
  for i, channel in @channels {
    invariant every k in 0..i {
      channel_difference(@channels[k], density, gaps) returns share and share.never_exceeds(worst)
    }

    invariant identical(worst, N.zero()) or any k in 0..i {
      channel_difference(@channels[k], density, gaps) returns share and identical(share, worst)
    }

    share = channel_difference(channel, density, gaps)
    if worst.is_at_most(share) {
      prove every lower: N {
        if lower.never_exceeds(worst) { lower.never_exceeds(share) }
      } by {
        order_carries()
      }

      worst = share
    }
  }

  worst
}

// Returns the gap that one channel sees, as a share of the widest that it could.
fn channel_difference<N: Sample>(channel: Curve<N>, density: Curve<N>, gaps: Curve<N>) -> N
    fails Problem {
  claim if fails :overflow {
    not N.is_exact()
  } else if density.range().covers(channel.range()) and gaps.range().covers(channel.range()) {
    succeeds
  }

  claim if succeeds { result.never_exceeds(result) }
  claim if succeeds {
    is_share_seen(result, channel, density, gaps)
      or (not N.is_exact() and is_rounded_once(result, channel, density, gaps))
  }

  // The light is multiplied by the sensitivity first, and then only by gaps of at most 1.
  (share, widest) = share_and_widest(channel, density, gaps)
  if not may_have_underflowed(widest, channel, [density], none, gain: N.one()) { return share }

  // The answer comes back as the values went, by way of a float.
  (exact, _) = share_and_widest(Unrounded(channel), Unrounded(density), Unrounded(gaps))
  exactly<N>(rounded<F64>(exact) catch _ { panic("a difference is from 0 to 1") })
}

fn share_and_widest<C: Integrand>(channel: C, density: C, gaps: C) -> (C.Value, C.Value)
    fails Problem {
  spec range = channel.curve().range()

  claim if fails :overflow {
    not C.Value.is_exact()
  } else if density.curve().range().covers(range) and gaps.curve().range().covers(range) {
    succeeds
  }

  claim if succeeds { result.0.never_exceeds(result.0) }
  claim if succeeds { is_share_seen(result.0, channel, density, gaps) }

  weights = channel.product(density, none)

  // Both areas are taken on the same bins, so that rounding can't push their ratio above 1.
  sizes = weights.sizes(gaps)
  widest = sizes.area()
  if widest.is_zero() { return (C.Value.zero(), widest) }

  (magnitude(weights.product(gaps, none).area()).div(widest), widest)
}

spec fn Observer.needs_a_guess(
  self,
  first: Surface<N>,
  second: Surface<N>,
  light: Light<N>,
  extension: Extension?,
) -> Bool {
  extension is none
    and not (@is_inside(first.range()) and @is_inside(second.range()) and @is_inside(light.range()))
}

// Whether `worst` is the worst channel's difference, once each curve is extended as the caller
// said.
spec fn Observer.is_difference(
  self,
  worst: N,
  first: Surface<N>,
  second: Surface<N>,
  light: Light<N>,
  extension: Extension?,
) -> Bool {
  opaque
  any density: Curve<N> {
    any gaps: Curve<N> {
      density.is_fitted(light.density, @span, extension)
        and is_gap(gaps, first, second, @span, extension)
        and @is_worst(worst, density, gaps)
    }
  }
}

// Whether `gaps` is the first surface less the second, all across a range.
spec fn is_gap<N: Sample>(
  gaps: Curve<N>,
  first: Surface<N>,
  second: Surface<N>,
  range: Range,
  extension: Extension?,
) -> Bool {
  opaque
  gaps.range() == range and every wavelength: F64 {
    if range.low <= wavelength < range.high {
      (own, theirs) = (
        first.reflectance.level(wavelength, extension),
        second.reflectance.level(wavelength, extension),
      )
      identical(gaps.level(wavelength, none), own.sub(theirs))
    }
  }
}

spec fn Observer.is_worst(self, worst: N, density: Curve<N>, gaps: Curve<N>) -> Bool {
  opaque
  (every channel in @channels {
    channel_difference(channel, density, gaps) returns share and share.never_exceeds(worst)
  })
    and (identical(worst, N.zero()) or any channel in @channels {
      channel_difference(channel, density, gaps) returns share and identical(share, worst)
    })
}

// Whether `share` is |area of weights times gaps| / area of |weights|, or zero if that has no area.
// The weights are the channel times the light's density.
spec fn is_share_seen<C: Integrand>(share: C.Value, channel: C, density: C, gaps: C) -> Bool {
  channel.product(density, none) returns weights
    and weights.curve().is_product(channel.curve(), density.curve(), none)
    and weights.sizes(gaps) returns sizes
    and is_magnitude(sizes.curve(), weights.curve())
    and sizes.area() returns widest
    and if widest.is_zero() {
      identical(share, C.Value.zero())
    } else {
      weights.product(gaps, none) returns weighted
        and weighted.curve().is_product(weights.curve(), gaps.curve(), none)
        and weighted.area() returns gap
        and identical(share, magnitude(gap).div(widest))
    }
}

// Whether `share` was worked out in fractions, and then rounded.
spec fn is_rounded_once<N: Sample>(
  share: N,
  channel: Curve<N>,
  density: Curve<N>,
  gaps: Curve<N>,
) -> Bool {
  share_and_widest(Unrounded(channel), Unrounded(density), Unrounded(gaps)) returns (exact, _)
    and rounded<F64>(exact) returns nearest
    and identical(share, exactly<N>(nearest))
}
