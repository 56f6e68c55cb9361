// Rules about several calls. Users can't import this file.

import ./spectra {
  Bins, Colorimeter, Extension, Filter, Formula, Fraction, Lab, Light, Observer, Sample, Surface,
}

// The spec's first rule, as a caller would check it.
pub fn rebinning_keeps_energy(light: Light<Fraction>, bins: Bins) -> Bool {
  claim if bins.range() == light.range() { succeeds and result }

  (before, after) = (light.energy(), light.rebinned(bins).energy())
  before.is_at_most(after) and after.is_at_most(before)
}

data Scene<N: Sample> { light: Light<N>, filter: Filter<N>, surface: Surface<N>, eye: Observer<N> }

// A generic function's claims are proved for the types that the package calls it with. These calls
// have them proved for both floats and fractions.
pub fn use_both(floats: Scene<F64>, fractions: Scene<Fraction>, extension: Extension?) {
  floats.use_all(extension)
  fractions.use_all(extension)
}

fn Scene.use_all(self, extension: Extension?) {
  _ = Light(@light.density).scaled(N.one())
  _ = Filter(@light.density).at_thickness(2)
  _ = Surface(@light.density)
  _ = Observer(@eye.channels)
  _ = @light.energy()
  _ = @light.over(@eye.range(), extension)
  _ = @filter.over(@eye.range(), extension)
  _ = @surface.over(@eye.range(), extension)
  _ = @light.rebinned(@filter.transmittance.bins)
  _ = @filter.rebinned(@light.density.bins)
  _ = @surface.rebinned(@light.density.bins)
  _ = @light.plus(@light, extension)
  _ = @light.through(@filter.stacked(@filter, extension), extension)
  _ = @light.reflected_by(@surface, extension)
  _ = @eye.response(@light, extension)
  _ = @eye.surface_response(@surface, @light, extension)
  _ = @eye.drifts(@surface, @surface, @light, [@light], N.zero(), extension)

  meter = Colorimeter(@eye)
  _ = meter.white_point(@light, extension)
  _ = meter.xyz(@surface, @light, extension)
  _ = meter.lab(@surface, @light, extension)
  _ = meter.drifts(@surface, @surface, @light, [@light], Formula.cie76(), 0, extension)
  _ = meter.metamerism_index(@surface, @surface, @light, @light, Formula.cie76(), extension)
}

// ΔE is the same either way round, to the last digit.
pub proof fn delta_e_is_symmetric(first: Lab, second: Lab, formula: Formula) {
  claim if first.delta_e(second, formula) returns distance {
    second.delta_e(first, formula) returns back and back == distance
  }
}
