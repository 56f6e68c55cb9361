// Passive filters, such as gels, tinted glass and dye in water.

import ./bins { Bins, Range }
import ./curve { Curve, Extension }
import ./problem { Problem }
import ./sample { Sample, is_amount, is_share }

// The transmittance is the share of the light that gets through, from 0 to 1.
pub type Filter<N: Sample = F64> { pub readonly transmittance: Curve<N> }
  where transmittance.values.all(value => is_share(value))

pub Filter is Equal

pub fn Filter.new(take transmittance: Curve<N>) -> Filter<N> fails Problem {
  claim succeeds == transmittance.is_passive()
  claim if succeeds { identical(result.transmittance, transmittance) }

  transmittance.check_shares()
  Filter { transmittance }
}

pub fn Filter.range(self) -> Range { @transmittance.range() }

// Crops or extends the filter to a range.
pub fn Filter.over(self, range: Range, extension: Extension? = none) -> Filter<N> fails Problem {
  claim if @transmittance.reaches(range, extension) { succeeds } else { fails :uncovered(_, _) }
  claim if succeeds {
    result.transmittance.is_fitted(@transmittance, range, extension)
  }

  Filter { transmittance: @transmittance.over(range, extension) }
}

// Moves the filter to other bins that span the same range. It passes as much of a flat light as it
// did, but coarser bins change what it does to other lights.
pub fn Filter.rebinned(self, bins: Bins) -> Filter<N> fails Problem {
  claim (fails :different_range(_, _)) == (bins.range() != @range())
  claim if N.is_exact() and bins.range() == @range() { succeeds }
  claim if succeeds { result.transmittance.is_rebinned(@transmittance, bins) }

  Filter { transmittance: @transmittance.rebinned(bins) }
}

// Returns one filter behind the other, with no light reflected between them. Each has to cover the
// other's range or be extended to it.
pub fn Filter.stacked(self, other: Filter<N>, extension: Extension? = none) -> Filter<N>
    fails Problem {
  claim (fails :uncovered(_, _)) == (extension is none and @range() != other.range())
  claim if fails {
    fails :uncovered(_, _) or (fails :overflow and not N.is_exact())
  }

  claim if succeeds { result.range() == @range().spanning(other.range()) }
  claim if succeeds {
    every wavelength: F64 {
      if result.range().low <= wavelength < result.range().high {
        (own, theirs) = (
          @transmittance.level(wavelength, extension),
          other.transmittance.level(wavelength, extension),
        )
        identical(result.transmittance.level(wavelength, none), own.mul(theirs))
      }
    }
  }

  widened = @transmittance.over(@range().spanning(other.range()), extension)
  Filter { transmittance: widened.product(other.transmittance, extension) }
}

// Returns the same material, `ratio` times as thick. By the Beer-Lambert law, that multiplies its
// absorbance. The result holds floats, since a power of a fraction needn't be a fraction.
//
// The reflection factor is the share of the light that gets past both faces, at any thickness.
// Where the filter passes more than that, a thicker one passes more still, and the call fails with
// `:too_thick` if it would add light.
pub fn Filter.at_thickness(self, ratio: F64, reflection_factor: F64 = 1) -> Filter<F64>
    fails Problem {
  spec is_valid = is_amount(ratio) and 0 < reflection_factor <= 1

  claim (fails :bad_amount) == not is_amount(ratio)
  claim (fails :bad_reflection_factor) == (is_amount(ratio) and not is_valid)
  claim if is_valid {
    succeeds or fails :overflow or (fails :too_thick(_) and reflection_factor < 1)
  }

  claim if fails :too_thick(bin) {
    any i, value in @transmittance.values {
      bin == @transmittance.bins.bin(i)
        and value.to_float() is some(share)
        and not (0 <= pane_transmittance(share, ratio, reflection_factor) <= 1)
    }
  }

  claim if succeeds {
    result.transmittance.bins == @transmittance.bins and every i, value in @transmittance.values {
      value.to_float() is some(share)
        and identical(
          result.transmittance.values[i],
          if reflection_factor == 1 {
            share.pow(ratio)
          } else {
            pane_transmittance(share, ratio, reflection_factor)
          },
        )
    }
  }

  // No thickness changes the loss at the faces.
  claim if succeeds and reflection_factor < 1 {
    keeps_faces(self, result, ratio, reflection_factor)
  }

  // That's as true for a factor of 1, but there it's up to `pow`, which the prover can't see into.
  tested claim if succeeds { keeps_faces(self, result, ratio, reflection_factor) }

  if not is_amount(ratio) { fail :bad_amount }
  if not (0 < reflection_factor <= 1) { fail :bad_reflection_factor }

  shares = @transmittance.to_floats()

  // With no loss at the faces there's nothing to divide by, so even the smallest float gets its
  // plain power, and no bin can pass more than 1. This has a loop of its own for speed. Sharing the
  // one below slows that down, and has the compiler work out powers even at a ratio of 1.
  if reflection_factor == 1 {
    return Filter { transmittance: shares.map(share => share.pow(ratio)) }
  }

  values = shares.values.map(share => pane_transmittance(share, ratio, reflection_factor))
  if values.find_where(value => not is_share(value)) is some(i) {
    fail :too_thick(shares.bins.bin(i))
  }

  Filter { transmittance: Curve(shares.bins, values) }
}

// Returns what a pane that passes `share` would pass at `ratio` times its thickness, for a
// reflection factor below 1. That can be above 1, or infinite, if `share` is above the factor.
fn pane_transmittance(share: F64, ratio: F64, reflection_factor: F64) -> F64 {
  claim if ratio == 0 or share == reflection_factor {
    identical(result, reflection_factor)
  } else if ratio == 1 {
    identical(result, share)
  } else if min(share, reflection_factor) >= F64.smallest_normal() {
    identical(result, reflection_factor * (share / reflection_factor).pow(ratio))
  }

  // These answers are known exactly, so they aren't left to rounding.
  if ratio == 0 or share == reflection_factor { return reflection_factor }
  if ratio == 1 { return share }

  if min(share, reflection_factor) >= F64.smallest_normal() {
    return reflection_factor * (share / reflection_factor).pow(ratio)
  }

  // Below the smallest normal float, a quotient can overflow or lose its digits, but that of the
  // roots can't.
  root = (share.sqrt() / reflection_factor.sqrt()).pow(ratio)
  inside = root * root
  if inside.is_finite() { reflection_factor * inside } else { reflection_factor * root * root }
}

// Whether `after` passes just what the faces do, wherever it has nothing to absorb the light.
spec fn keeps_faces<N: Sample>(
  before: Filter<N>,
  after: Filter<F64>,
  ratio: F64,
  reflection_factor: F64,
) -> Bool {
  every i, value in before.transmittance.values {
    if ratio == 0 or value.to_float() == reflection_factor {
      after.transmittance.values.get(i) == reflection_factor
    }
  }
}
