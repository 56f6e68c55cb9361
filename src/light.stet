// Light, as it leaves a lamp, a filter or a surface.

import ./bins { Bins, Range }
import ./curve { Curve, Extension }
import ./filter { Filter }
import ./problem { Problem }
import ./sample { Sample, is_amount, is_share }
import ./surface { Surface }

// The density is energy per nanometer, in any unit, so it doesn't depend on how wide the bins are.
pub type Light<N: Sample = F64> { pub readonly density: Curve<N> }
  where density.values.all(value => is_amount(value))

pub Light is Equal

pub fn Light.new(take density: Curve<N>) -> Light<N> fails Problem {
  claim succeeds == density.values.all(value => N.zero().never_exceeds(value))
  claim if succeeds { identical(result.density, density) }

  density.check_not_negative()
  Light { density }
}

// Makes a light from the total energy in each bin, as a spectrometer counts it.
pub fn Light.from_energies(take bins: Bins, take energies: List<N>) -> Light<N> fails Problem {
  totals = Curve(bins, energies)
  totals.check_not_negative()
  Light { density: totals.per_nanometer() }
}

pub fn Light.range(self) -> Range { @density.range() }

pub fn Light.energy(self) -> N fails Problem {
  claim if N.is_exact() { succeeds and result.exact() == @density.exact_area() }

  @density.area()
}

// Crops or extends the light to a range.
pub fn Light.over(self, range: Range, extension: Extension? = none) -> Light<N> fails Problem {
  claim if @density.reaches(range, extension) { succeeds } else { fails :uncovered(_, _) }
  claim if succeeds { result.density.is_fitted(@density, range, extension) }

  Light { density: @density.over(range, extension) }
}

// Moves the light to other bins that span the same range, and keeps its energy.
pub fn Light.rebinned(self, bins: Bins) -> Light<N> fails Problem {
  claim (fails :different_range(_, _)) == (bins.range() != @range())
  claim if N.is_exact() and bins.range() == @range() { succeeds }
  claim if succeeds { result.density.is_rebinned(@density, bins) }

  Light { density: @density.rebinned(bins) }
}

// Dims or brightens the light.
pub fn Light.scaled(self, factor: N) -> Light<N> fails Problem {
  claim (fails :bad_amount) == not is_amount(factor)
  claim succeeds or fails :bad_amount or (fails :overflow and not N.is_exact())
  claim if succeeds {
    result.density.bins == @density.bins and every i, value in @density.values {
      identical(result.density.values[i], value.mul(factor))
    }
  }

  if not is_amount(factor) { fail :bad_amount }
  Light { density: @density.map(value => value.mul(factor)) }
}

// Returns both lights shining together. Each has to cover the other's range or be extended to it,
// so that none of either is lost.
pub fn Light.plus(self, other: Light<N>, extension: Extension? = none) -> Light<N> fails Problem {
  claim (fails :uncovered(_, _)) == (extension is none and @range() != other.range())
  claim if fails {
    fails :uncovered(_, _) or (fails :overflow and not N.is_exact())
  }

  claim if succeeds { result.range() == @range().spanning(other.range()) }
  claim if succeeds {
    every wavelength: F64 {
      if result.range().low <= wavelength < result.range().high {
        (own, theirs) =
          (@density.level(wavelength, extension), other.density.level(wavelength, extension))
        identical(result.density.level(wavelength, none), own.add(theirs))
      }
    }
  }

  widened = @density.over(@range().spanning(other.range()), extension)
  Light { density: widened.combine(other.density, extension, (a, b) => a.add(b)) }
}

// Returns what a filter lets through. The filter has to cover the light's range or be extended to
// it.
pub fn Light.through(self, filter: Filter<N>, extension: Extension? = none) -> Light<N>
    fails Problem {
  claim if filter.transmittance.reaches(@range(), extension) {
    succeeds
  } else {
    fails :uncovered(_, _)
  }

  claim if succeeds {
    result.density.is_product(@density, filter.transmittance, extension)
  }

  claim if succeeds { result.is_within(self) }

  @dimmed(filter.transmittance, extension)
}

// Returns what a surface gives back. The surface has to cover the light's range or be extended to
// it.
pub fn Light.reflected_by(self, surface: Surface<N>, extension: Extension? = none) -> Light<N>
    fails Problem {
  claim if surface.reflectance.reaches(@range(), extension) {
    succeeds
  } else {
    fails :uncovered(_, _)
  }

  claim if succeeds {
    result.density.is_product(@density, surface.reflectance, extension)
  }

  claim if succeeds { result.is_within(self) }

  @dimmed(surface.reflectance, extension)
}

fn Light.dimmed(self, shares: Curve<N>, extension: Extension?) -> Light<N> fails Problem {
  proved require shares.values.all(share => is_share(share))

  claim if shares.reaches(@range(), extension) { succeeds } else { fails :uncovered(_, _) }
  claim if succeeds { result.density.is_product(@density, shares, extension) }
  claim if succeeds { result.is_within(self) } by { top_is_within(result, self) }

  Light { density: @density.product(shares, extension) }
}

// Whether this light has the same range as `source`, and is nowhere brighter.
spec fn Light.is_within(self, source: Light<N>) -> Bool {
  @range() == source.range() and every wavelength: F64 {
    if @density.at(wavelength) is some(after) {
      source.density.at(wavelength) is some(before) and after.never_exceeds(before)
    }
  }
}

// The top of a range has the same values as any wavelength that's in both curves' last bins.
proof fn top_is_within<N: Sample>(after: Light<N>, before: Light<N>) {
  require after.range() == before.range(), after.density.is_under(before.density)

  claim after.is_within(before)

  (own, theirs) = (after.density, before.density)
  inside = max(own.bins.edges[own.values.size - 1], theirs.bins.edges[theirs.values.size - 1])

  // Both curves have their last value there.
  prove identical(own.level(inside, none), own.values[own.values.size - 1])
  prove identical(theirs.level(inside, none), theirs.values[theirs.values.size - 1])
}
