// The Kubelka-Munk model at one wavelength, for an absorption K and a scattering S.

// Returns the reflectance of a layer that's too thick to see through. The usual form is
// 1 + K/S - sqrt((K/S)^2 + 2 K/S), whose subtraction loses every digit for a dark paint.
pub fn opaque_reflectance(absorption: F64, scattering: F64) -> F64 {
  require absorption >= 0, scattering >= 0, absorption.is_finite(), scattering.is_finite()

  claim 0 <= result <= 1

  if scattering == 0 { return 0 }
  ratio = absorption / scattering
  1 / (1 + ratio + ratio.sqrt() * (ratio + 2).sqrt())
}

// Returns the K/S of an opaque layer that has this reflectance.
pub fn absorption_ratio(reflectance: F64) -> F64 {
  (1 - reflectance) * (1 - reflectance) / (2 * reflectance)
}
