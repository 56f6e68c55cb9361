// How a standard and a trial that match under one light come apart under others, by ΔE.

part of colorimeter

// A light that parts a pair. `light` is its index in the list that was given, and `offset` says
// which way the trial is off under it.
pub data ColorDrift { light: Int, delta_e: F64, offset: Offset }

// Returns each of `lights` under which the pair's ΔE is above the tolerance, in order. It fails
// with `:no_match` if the pair differs by that much even under `matched_under`.
pub fn Colorimeter.drifts(
  self,
  standard: Surface<N>,
  trial: Surface<N>,
  matched_under: Light<N>,
  lights: [Light<N>],
  formula: Formula,
  tolerance: F64,
  extension: Extension? = none,
) -> List<ColorDrift> fails Problem {
  spec is_short = [standard, trial].any(surface => {
    @needs_a_guess(surface, matched_under, extension)
      or lights.any(light => @needs_a_guess(surface, light, extension))
  })

  claim (fails :bad_amount) == not is_amount(tolerance)
  claim if is_short { fails } else { never (fails :uncovered(_, _)) }
  claim if is_amount(tolerance)
      and @lab(standard, matched_under, extension) returns wanted
      and @lab(trial, matched_under, extension) returns got
      and wanted.delta_e(got, formula) returns delta_e {
    (fails :no_match) == (delta_e > tolerance)
  }

  // No light is passed over because it has no CIELAB.
  claim if succeeds {
    every light in lights {
      @lab(standard, light, extension) succeeds and @lab(trial, light, extension) succeeds
    }
  }

  // Each drift has its own light's ΔE and offset, and they're in order, with none twice.
  claim if succeeds {
    every drift in result {
      0 <= drift.light < lights.size
        and @is_drift(drift, standard, trial, lights[drift.light], formula, extension)
    }
  }

  claim if succeeds {
    every i in 1..result.size { result[i - 1].light < result[i].light }
  }

  claim if succeeds {
    every i, light in lights {
      result.any(drift => drift.light == i)
        == @is_parted(standard, trial, light, formula, tolerance, extension)
    }
  }

  if not is_amount(tolerance) { fail :bad_amount }
  matched = @colors(standard, trial, matched_under, :matched_under, extension)
  if matched.standard.delta_e(matched.trial, formula) > tolerance { fail :no_match }

  var drifts = List<ColorDrift>()
  for i, light in lights {
    invariant every drift in drifts {
      0 <= drift.light < i
        and @is_drift(drift, standard, trial, lights[drift.light], formula, extension)
    }

    invariant every k in 0..i {
      not @needs_a_guess(standard, lights[k], extension)
        and not @needs_a_guess(trial, lights[k], extension)
        and @lab(standard, lights[k], extension) succeeds
        and @lab(trial, lights[k], extension) succeeds
    }

    invariant every k in 0..i {
      drifts.any(drift => drift.light == k)
        == @is_parted(standard, trial, lights[k], formula, tolerance, extension)
    }

    pair = @colors(standard, trial, light, :listed(i), extension)
    delta_e = pair.standard.delta_e(pair.trial, formula)
    prove (delta_e > tolerance) == @is_parted(standard, trial, light, formula, tolerance, extension)
    if delta_e > tolerance {
      drifts.push(ColorDrift { light: i, delta_e, offset: pair.trial.offset_from(pair.standard) })
    }
  }

  drifts
}

// Returns the pair's ΔE under the test light, once the trial has been corrected for not quite
// matching under the reference light. Each of its X, Y and Z is multiplied by the standard's over
// the trial's there, so none of those may be zero for the trial.
pub fn Colorimeter.metamerism_index(
  self,
  standard: Surface<N>,
  trial: Surface<N>,
  reference_light: Light<N>,
  test_light: Light<N>,
  formula: Formula,
  extension: Extension? = none,
) -> F64 fails Problem {
  spec is_short = [standard, trial].any(surface => {
    @needs_a_guess(surface, reference_light, extension)
      or @needs_a_guess(surface, test_light, extension)
  })

  claim if is_short { fails } else { never (fails :uncovered(_, _)) }

  // Shares of the white point can stand in for XYZ, since the reference light's white cancels out.
  wanted = @shares(standard, reference_light, :reference_light, extension)
  got = @shares(trial, reference_light, :reference_light, extension)
  target = @shares(standard, test_light, :test_light, extension)
  seen = @shares(trial, test_light, :test_light, extension)
  if first_zero(got) is some(channel) { fail :black_trial(channel) }

  corrected = Xyz {
    x: seen.x.mul(wanted.x.div(got.x)),
    y: seen.y.mul(wanted.y.div(got.y)),
    z: seen.z.mul(wanted.z.div(got.z)),
  }

  color_of(target).delta_e(color_of(corrected), formula)
}

data Pair { standard: Lab, trial: Lab }

fn Colorimeter.colors(
  self,
  standard: Surface<N>,
  trial: Surface<N>,
  light: Light<N>,
  which: WhichLight,
  extension: Extension?,
) -> Pair fails Problem {
  claim if succeeds {
    @lab(standard, light, extension) returns wanted
      and @lab(trial, light, extension) returns got
      and identical(result, Pair { standard: wanted, trial: got })
  } else {
    (fails :uncovered(_, _) or fails :unlit(_, _) or fails :overflow)
      and (@lab(standard, light, extension) fails or @lab(trial, light, extension) fails)
  }

  claim if @needs_a_guess(standard, light, extension) or @needs_a_guess(trial, light, extension) {
    fails
  } else {
    never (fails :uncovered(_, _))
  }

  Pair {
    standard: color_of(@shares(standard, light, which, extension)),
    trial: color_of(@shares(trial, light, which, extension)),
  }
}

// Whether the pair's ΔE under a light is above the tolerance.
spec fn Colorimeter.is_parted(
  self,
  standard: Surface<N>,
  trial: Surface<N>,
  light: Light<N>,
  formula: Formula,
  tolerance: F64,
  extension: Extension?,
) -> Bool {
  opaque
  @lab(standard, light, extension) returns wanted
    and @lab(trial, light, extension) returns got
    and wanted.delta_e(got, formula) returns delta_e
    and delta_e > tolerance
}

// Whether a drift has the pair's ΔE and the trial's offset under a light.
spec fn Colorimeter.is_drift(
  self,
  drift: ColorDrift,
  standard: Surface<N>,
  trial: Surface<N>,
  light: Light<N>,
  formula: Formula,
  extension: Extension?,
) -> Bool {
  opaque
  @lab(standard, light, extension) returns wanted
    and @lab(trial, light, extension) returns got
    and wanted.delta_e(got, formula) returns delta_e
    and got.offset_from(wanted) returns offset
    and identical((drift.delta_e, drift.offset), (delta_e, offset))
}
