// Colors and differences don't depend on how faint a light is, but faint floats lose their digits
// when they're multiplied. So each is worked out in the caller's own samples, and then again in
// fractions if it `may_have_underflowed`.

import ./curve { Curve, Extension, width }
import ./problem { Problem }
import ./sample { Sample }

// Whether underflow may have cost digits to the area under a channel times some other curves.
// `gain` is the most that a product was multiplied by afterward. That and a wide bin can each make
// a loss large enough to hide, so the area is judged without them too.
pub fn may_have_underflowed<N: Sample>(
  area: N,
  channel: Curve<N>,
  factors: [read Curve<N>],
  extension: Extension?,
  gain: N,
) -> Bool fails Problem {
  claim if every factor in factors { factor.reaches(channel.range(), extension) } { succeeds }
  claim never (fails :overflow)
  claim if N.is_exact() { succeeds and not result }

  if not area.is_tiny() and not area.div(width<N>(channel.range())).div(gain).is_tiny() {
    return false
  }

  // An area of zero is exact if one curve or another is zero at every wavelength.
  var overlap = copy channel
  for factor in factors {
    invariant overlap.range() == channel.range()

    overlap = overlap.masked_by(factor, extension)
  }

  not overlap.is_zero()
}
