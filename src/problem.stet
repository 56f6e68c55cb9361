// Every way that a call into this package can fail.

import ./bins { Range }

pub type Problem =
  | no_bins
  | bad_wavelength(F64)
  | out_of_order(F64)
  | wrong_count(Int, Int)  // The number of bins, and the number of values.
  | not_finite(Range)
  | overflow
  | uncovered(Range, Range)        // The range that's needed, and the range that the curve has.
  | different_range(Range, Range)  // The range of the new bins, and the range of the curve.
  | negative(Range)
  | bad_amount
  | above_one(Range)
  | no_channels
  | no_match
  | nothing_to_blend
  | perfect_black(Range)
  | transparent(Range)
  | bad_color
  | bad_weight
  | not_three_channels(Int)
  | unlit(Channel, WhichLight)
  | black_trial(Channel)
  | bad_reflection_factor
  | too_thick(Range)

pub table Channel | letter: Str {
  x               | "X"
  y               | "Y"
  z               | "Z"
}

// Which of a call's lights a problem is with.
pub type WhichLight = only | matched_under | listed(Int) | reference_light | test_light

Problem is Shown {
  fn text(self) -> Text {
    match self {
      :no_bins => "a curve needs at least one bin, between two wavelengths"
      :bad_wavelength(wavelength) => "the wavelength {wavelength} is negative or isn't finite"
      :out_of_order(wavelength) => "the wavelength {wavelength} isn't above the one before it"
      :wrong_count(needed, given) =>
        "the bins need {needed.with_noun("value", "values")}, not {given}"
      :not_finite(bin) => "the value for {bin} isn't finite"
      :overflow => "a number grew too large for a float"
      :uncovered(needed, known) =>
        "a curve from {known} doesn't cover {needed}: say how to extend it"
      :different_range(asked, known) =>
        "bins from {asked} don't fit a curve from {known}: crop or extend it first"
      :negative(bin) => "the value for {bin} is negative"
      :bad_amount => "a factor, thickness, amount or tolerance is negative or isn't finite"
      :above_one(bin) => "the value for {bin} is above 1, so it would add light"
      :no_channels => "an observer needs at least one channel"
      :no_match => "the pair doesn't match under the light that it was said to"
      :nothing_to_blend => "a blend needs some amount of a pigment"
      :perfect_black(bin) =>
        "the surface reflects nothing from {bin}, so its absorption is infinite"
      :transparent(bin) => "the pigment is clear from {bin}, so no coat of it is opaque"
      :bad_color => "a color's L*, a* and b* have to be finite, and its L* can't be negative"
      :bad_weight => "a weight of CIEDE2000 has to be finite and above zero"
      :not_three_channels(given) => "XYZ needs an observer of three channels, not {given}"
      :unlit(channel, light) => "{describe(light)} doesn't reach the {channel.letter} channel"
      :black_trial(channel) =>
        "the trial's {channel.letter} is zero under the reference light, so it can't be corrected"
      :bad_reflection_factor => "a reflection factor has to be above 0 and at most 1"
      :too_thick(bin) =>
        "the filter is above its reflection factor from {bin}, so that thickness would add light"
    }
  }
}

fn describe(light: WhichLight) -> Text {
  match light {
    :only => "the light"
    :matched_under => "the light that the pair was said to match under"
    :listed(index) => "light {index}"
    :reference_light => "the reference light"
    :test_light => "the test light"
  }
}
