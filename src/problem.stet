// Every way that a call into this package can fail.

pub type Problem = no_bins | bad_wavelength(F64) | out_of_order(F64)

Problem is Shown {
  fn text(self) -> Text {
    match self {
      :no_bins => "a curve needs at least one bin, between two wavelengths"
      :bad_wavelength(wavelength) => "the wavelength {wavelength} is negative or isn't finite"
      :out_of_order(wavelength) => "the wavelength {wavelength} isn't above the one before it"
    }
  }
}
