// The Kubelka-Munk model at one wavelength, for an absorption K and a scattering S.

import ./problem { Problem }
import ./sample { finite, is_amount }

// Returns the reflectance of a layer that's too thick to see through. The usual form is
// 1 + K/S - sqrt((K/S)^2 + 2 K/S), whose subtraction loses every digit for a dark paint.
pub fn opaque_reflectance(absorption: F64, scattering: F64) -> F64 {
  claim if is_amount(absorption) and is_amount(scattering) { 0 <= result <= 1 }

  if scattering == 0 { return 0 }
  ratio = absorption / scattering
  1 / (1 + ratio + ratio.sqrt() * (ratio + 2).sqrt())
}

// Returns the K/S of an opaque layer that has this reflectance.
pub fn absorption_ratio(reflectance: F64) -> F64 {
  (1 - reflectance) * (1 - reflectance) / (2 * reflectance)
}

// Returns the reflectance of a layer over a ground that reflects `ground`. This is Kubelka's
// hyperbolic solution, rearranged so that no term is negative. It then needs no clamp, and holds
// when K or S is zero, where the usual form divides by zero.
pub fn coat_reflectance(absorption: F64, scattering: F64, thickness: F64, ground: F64) -> F64
    fails Problem {
  require absorption >= 0, scattering >= 0, thickness >= 0, thickness.is_finite(), 0 <= ground <= 1

  claim succeeds or fails :overflow
  tested claim if succeeds { 0 <= result <= 1 }

  strength = finite(absorption + 2 * scattering)
  if strength == 0 { return ground }

  decay = absorption.sqrt() * strength.sqrt()
  depth = decay * thickness

  // tanh(depth) / decay tends to the thickness, and is within rounding of it below this depth.
  reach = if depth < 1e-8 { thickness } else { depth.tanh() / decay }
  most_loss = (absorption / strength).sqrt()
  loss = depth.tanh() * most_loss

  // This is 1 - loss, whose subtraction would lose every digit for a dark coat.
  spared =
    2 / (1 + (2 * depth).exp()) + depth.tanh() * (2 * scattering / strength) / (1 + most_loss)
  returned = finite(scattering * reach) * (1 - ground) + ground * spared
  kept = (1 - ground) + loss * (1 + ground)
  returned / (returned + kept)
}
