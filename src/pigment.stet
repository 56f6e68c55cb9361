// Pigments and paints, which blend by the Kubelka-Munk model. Its reflectances have square roots in
// them, so a pigment always holds floats.

import ./bins { Range }
import ./curve { Curve, Extension }
import ./kubelka_munk
import ./problem { Problem }
import ./sample { finite, is_amount }
import ./surface { Surface }

// The model's K and S, per unit of thickness. Any unit will do, if all of the pigments share it.
pub type Pigment { pub readonly absorption: Curve, pub readonly scattering: Curve }
  where absorption.range() == scattering.range()
    and absorption.values.all(value => is_amount(value))
    and scattering.values.all(value => is_amount(value))

pub Pigment is Equal

// The curves can be on different bins, but have to span the same range.
pub fn Pigment.new(take absorption: Curve, take scattering: Curve) -> Pigment fails Problem {
  claim succeeds
    == (absorption.range() == scattering.range()
      and (every k in absorption.values { k >= 0 })
      and every s in scattering.values { s >= 0 })
  claim if succeeds {
    identical(result.absorption, absorption) and identical(result.scattering, scattering)
  }

  if scattering.range() != absorption.range() {
    fail :different_range(scattering.range(), absorption.range())
  }

  absorption.check_not_negative()
  scattering.check_not_negative()
  Pigment { absorption, scattering }
}

// Makes a pigment from the color of an opaque coat. That only shows the ratio K/S, so this takes S
// to be 1, as if every paint scattered alike. It's known as the single-constant model.
pub fn Pigment.from_surface(surface: Surface) -> Pigment fails Problem {
  reflectance = surface.reflectance
  if reflectance.first_zero() is some(bin) { fail :perfect_black(bin) }
  Pigment {
    absorption: reflectance.map(kubelka_munk.absorption_ratio),
    scattering: Curve.flat(surface.range(), 1.0),
  }
}

pub fn Pigment.range(self) -> Range { @absorption.range() }

// Blends (pigment, amount) parts. Only the ratios of the amounts matter. Each pigment has to cover
// the others' ranges or be extended to them.
pub fn Pigment.blend(parts: [(Pigment, F64)], extension: Extension? = none) -> Pigment
    fails Problem {
  spec whole = parts.sum(((_, amount)) => amount)

  claim (fails :bad_amount) == parts.any(((_, amount)) => not is_amount(amount))
  claim if fails :nothing_to_blend { whole == 0 }
  claim if fails {
    fails :bad_amount or fails :nothing_to_blend or fails :uncovered(_, _) or fails :overflow
  }

  claim if fails :uncovered(_, _) { extension is none and not have_one_range(parts) }
  claim if succeeds { extension is not none or have_one_range(parts) }
  claim if succeeds {
    every part in parts { result.range().covers(part.0.range()) }
  }

  claim if succeeds {
    every wavelength: F64 {
      if result.range().low <= wavelength < result.range().high {
        identical(
          result.levels(wavelength, none),
          mixed(parts, parts.size, whole, wavelength, extension),
        )
      }
    }
  }

  if not parts.all(((_, amount)) => is_amount(amount)) { fail :bad_amount }
  total = finite(parts.sum(((_, amount)) => amount))
  if total == 0 { fail :nothing_to_blend }

  var span = parts[0].0.range()
  for i, (pigment, _) in parts {
    invariant every k in 0..i { span.covers(parts[k].0.range()) }
    invariant if have_one_range(parts) { span == parts[0].0.range() }

    span = span.spanning(pigment.range())
  }

  var absorption = Curve.flat(span, 0.0), scattering = Curve.flat(span, 0.0)
  for i, (pigment, amount) in parts {
    invariant absorption.range() == span and scattering.range() == span
    invariant if extension is none {
      every k in 0..i { parts[k].0.range() == span }
    }

    invariant every wavelength: F64 {
      if span.low <= wavelength < span.high {
        identical(
          (absorption.level(wavelength, none), scattering.level(wavelength, none)),
          mixed(parts, i, total, wavelength, extension),
        )
      }
    }

    share = amount / total
    absorption = absorption.combine(pigment.absorption, extension, (sum, k) => sum + share * k)
    scattering = scattering.combine(pigment.scattering, extension, (sum, s) => sum + share * s)
  }

  Pigment { absorption, scattering }
}

// Returns a coat that's thick enough to hide what's under it. No coat is where the pigment neither
// absorbs nor scatters, so that fails with `:transparent`.
pub fn Pigment.opaque(self) -> Surface fails Problem {
  claim succeeds or fails :transparent(_)
  claim if succeeds { result.range() == @range() }
  claim if succeeds {
    every wavelength: F64 {
      if @range().low <= wavelength < @range().high {
        (k, s) = @levels(wavelength, none)
        identical(result.reflectance.level(wavelength, none), kubelka_munk.opaque_reflectance(k, s))
      }
    }
  }

  hiding = @absorption.combine(@scattering, none, (k, s) => max(k, s))
  if hiding.first_zero() is some(bin) { fail :transparent(bin) }
  Surface(@absorption.combine(@scattering, none, (k, s) => kubelka_munk.opaque_reflectance(k, s)))
}

// Returns a coat of the pigment over a ground, which shows through if the coat is thin. The pigment
// has to cover the ground's range or be extended to it.
pub fn Pigment.coat_on(
  self,
  ground: Surface,
  thickness: F64,
  extension: Extension? = none,
) -> Surface fails Problem {
  claim (fails :bad_amount) == not is_amount(thickness)
  claim if is_amount(thickness) {
    (fails :uncovered(_, _)) == not @absorption.reaches(ground.range(), extension)
  }

  claim if succeeds { result.range() == ground.range() }
  claim if succeeds {
    every wavelength: F64 {
      if ground.range().low <= wavelength < ground.range().high {
        (k, s) = @levels(wavelength, extension)
        under = ground.reflectance.level(wavelength, none)
        kubelka_munk.coat_reflectance(k, s, thickness, under) returns share
          and identical(result.reflectance.level(wavelength, none), share)
      }
    }
  }

  if not is_amount(thickness) { fail :bad_amount }
  Surface(ground.reflectance.combine_three(@absorption, @scattering, extension, (under, k, s) => {
    kubelka_munk.coat_reflectance(k, s, thickness, under)
  }))
}

// K and S just above a wavelength, once the pigment has been extended.
spec fn Pigment.levels(self, wavelength: F64, extension: Extension?) -> (F64, F64) {
  (@absorption.level(wavelength, extension), @scattering.level(wavelength, extension))
}

spec fn have_one_range(parts: [(Pigment, F64)]) -> Bool {
  every part in parts { part.0.range() == parts[0].0.range() }
}

// The K and S of the first `count` parts, each weighed by its share of the whole amount.
spec fn mixed(
  parts: [(Pigment, F64)],
  count: Int,
  whole: F64,
  wavelength: F64,
  extension: Extension?,
) -> (F64, F64) {
  require 0 <= count <= parts.size

  if count == 0 { return (0, 0) }
  (pigment, amount) = parts[count - 1]
  (k, s) = pigment.levels(wavelength, extension)
  (k_before, s_before) = mixed(parts, count - 1, whole, wavelength, extension)
  (k_before + amount / whole * k, s_before + amount / whole * s)
}
