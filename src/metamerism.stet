// How a standard and a trial that match under one light come apart under others, by ΔE.

part of colorimeter

// A light that parts a pair. `light` is its index in the list that was given, and `offset` says
// which way the trial is off under it.
pub data ColorDrift { light: Int, delta_e: F64, offset: Offset }

// Returns each of `lights` under which the pair's ΔE is above the tolerance, in order. It fails
// with `:no_match` if the pair differs by that much even under `matched_under`.
pub fn Colorimeter.drifts(
  self,
  standard: Surface<N>,
  trial: Surface<N>,
  matched_under: Light<N>,
  lights: [Light<N>],
  formula: Formula,
  tolerance: F64,
  extension: Extension? = none,
) -> List<ColorDrift> fails Problem {
  if not is_amount(tolerance) { fail :bad_amount }
  matched = @colors(standard, trial, matched_under, :matched_under, extension)
  if matched.standard.delta_e(matched.trial, formula) > tolerance { fail :no_match }

  var drifts = List<ColorDrift>()
  for i, light in lights {
    pair = @colors(standard, trial, light, :listed(i), extension)
    delta_e = pair.standard.delta_e(pair.trial, formula)
    if delta_e > tolerance {
      drifts.push(ColorDrift { light: i, delta_e, offset: pair.trial.offset_from(pair.standard) })
    }
  }

  drifts
}

// Returns the pair's ΔE under the test light, once the trial has been corrected for not quite
// matching under the reference light. Each of its X, Y and Z is multiplied by the standard's over
// the trial's there, so none of those may be zero for the trial.
pub fn Colorimeter.metamerism_index(
  self,
  standard: Surface<N>,
  trial: Surface<N>,
  reference_light: Light<N>,
  test_light: Light<N>,
  formula: Formula,
  extension: Extension? = none,
) -> F64 fails Problem {
  // Shares of the white point can stand in for XYZ, since the reference light's white cancels out.
  wanted = @shares(standard, reference_light, :reference_light, extension)
  got = @shares(trial, reference_light, :reference_light, extension)
  target = @shares(standard, test_light, :test_light, extension)
  seen = @shares(trial, test_light, :test_light, extension)
  if first_zero(got) is some(channel) { fail :black_trial(channel) }

  corrected = Xyz {
    x: seen.x.mul(wanted.x.div(got.x)),
    y: seen.y.mul(wanted.y.div(got.y)),
    z: seen.z.mul(wanted.z.div(got.z)),
  }

  color_of(target).delta_e(color_of(corrected), formula)
}

data Pair { standard: Lab, trial: Lab }

fn Colorimeter.colors(
  self,
  standard: Surface<N>,
  trial: Surface<N>,
  light: Light<N>,
  which: WhichLight,
  extension: Extension?,
) -> Pair fails Problem {
  Pair {
    standard: color_of(@shares(standard, light, which, extension)),
    trial: color_of(@shares(trial, light, which, extension)),
  }
}
