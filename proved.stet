// A generic function's claims are proved for the types that the package calls it with. These calls
// have them proved for both floats and fractions. Users can't import this file.

import ./spectra { Extension, Filter, Fraction, Light, Observer, Sample, Surface }

data Scene<N: Sample> { light: Light<N>, filter: Filter<N>, surface: Surface<N>, eye: Observer<N> }

pub fn use_both(floats: Scene<F64>, fractions: Scene<Fraction>, extension: Extension?) {
  floats.use_all(extension)
  fractions.use_all(extension)
}

fn Scene.use_all(self, extension: Extension?) {
  _ = @light.energy()
  _ = @light.over(@eye.range(), extension)
  _ = @filter.over(@eye.range(), extension)
  _ = @surface.over(@eye.range(), extension)
  _ = @light.plus(@light, extension)
  _ = @light.through(@filter.stacked(@filter, extension), extension)
  _ = @light.reflected_by(@surface, extension)
  _ = @eye.response(@light, extension)
  _ = @eye.surface_response(@surface, @light, extension)
  _ = @eye.drifts(@surface, @surface, @light, [@light], N.zero(), extension)
}
