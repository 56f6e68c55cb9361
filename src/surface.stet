// Matte surfaces that don't fluoresce, such as most paints.

import ./bins { Bins, Range }
import ./curve { Curve, Extension }
import ./problem { Problem }
import ./sample { Sample, is_share }

// The reflectance is the share of the light that comes back, from 0 to 1.
pub type Surface<N: Sample = F64> { pub readonly reflectance: Curve<N> }
  where reflectance.values.all(value => is_share(value))

pub Surface is Equal

pub fn Surface.new(take reflectance: Curve<N>) -> Surface<N> fails Problem {
  claim succeeds == reflectance.is_passive()
  claim if succeeds { identical(result.reflectance, reflectance) }

  reflectance.check_shares()
  Surface { reflectance }
}

pub fn Surface.range(self) -> Range { @reflectance.range() }

// Crops or extends the surface to a range.
pub fn Surface.over(self, range: Range, extension: Extension? = none) -> Surface<N> fails Problem {
  claim if @reflectance.reaches(range, extension) { succeeds } else { fails :uncovered(_, _) }
  claim if succeeds { result.reflectance.is_fitted(@reflectance, range, extension) }

  Surface { reflectance: @reflectance.over(range, extension) }
}

// Moves the surface to other bins that span the same range. It reflects as much of a flat light as
// it did, but coarser bins change what it does to other lights.
pub fn Surface.rebinned(self, bins: Bins) -> Surface<N> fails Problem {
  claim (fails :different_range(_, _)) == (bins.range() != @range())
  claim if N.is_exact() and bins.range() == @range() { succeeds }
  claim if succeeds { result.reflectance.is_rebinned(@reflectance, bins) }

  Surface { reflectance: @reflectance.rebinned(bins) }
}
