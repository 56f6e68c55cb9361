// How far apart two colors look, as one number.

part of lab

// A formula for ΔE. Only CIEDE2000 has weights.
pub type Formula { weights: Weights? }

pub Formula is Equal

data Weights { lightness: F64, chroma: F64, hue: F64 }

// ΔE76, which is the straight distance in CIELAB.
pub fn Formula.cie76() -> Formula { Formula { weights: none } }

// CIEDE2000, with the weights kL, kC and kH. A larger weight forgives more.
pub fn Formula.ciede2000(k_l: F64 = 1, k_c: F64 = 1, k_h: F64 = 1) -> Formula fails Problem {
  claim succeeds == every weight in [k_l, k_c, k_h] { 0 < weight <= F64.max_value() }

  if not [k_l, k_c, k_h].all(weight => weight > 0 and weight.is_finite()) { fail :bad_weight }
  Formula { weights: Weights { lightness: k_l, chroma: k_c, hue: k_h } }
}

// Returns the ΔE between two colors, which is the same either way round.
pub fn Lab.delta_e(self, other: Lab, formula: Formula) -> F64 fails Problem {
  claim if succeeds { result.is_finite() } else { fails :overflow }
  claim if self == other { succeeds and result == 0 }
  tested claim if succeeds { result >= 0 }  // The prover can't see into `hypot`.

  if self == other { return 0 }

  // A pair is always taken in the same order, so that it rounds the same either way round.
  (first, second) = if @comes_before(other) { (self, other) } else { (other, self) }
  (x, y, z) = match formula.weights {
    none => (second.lightness - first.lightness, second.a - first.a, second.b - first.b)
    some(weights) => ciede2000_terms(first, second, weights)
  }

  finite(x.hypot(y).hypot(z))
}

fn Lab.comes_before(self, other: Lab) -> Bool {
  if @lightness != other.lightness { return @lightness < other.lightness }
  if @a != other.a { @a < other.a } else { @b < other.b }
}

// Returns three terms whose squares add up to that of CIEDE2000, as in Sharma, Wu and Dalal (2005).
// It's arranged to take no power of a large number, which would overflow long before the answer.
fn ciede2000_terms(first: Lab, second: Lab, weights: Weights) -> (F64, F64, F64) {
  stretch = 1.5 - vividness(mean(first.a.hypot(first.b), second.a.hypot(second.b))) / 2
  (a1, a2) = (stretch * first.a, stretch * second.a)
  (chroma1, chroma2) = (a1.hypot(first.b), a2.hypot(second.b))
  (hue1, hue2) = (angle(a1, first.b), angle(a2, second.b))
  (mean_chroma, mean_hue) = (mean(chroma1, chroma2), hue_between(hue1, hue2))
  from_middle = mean(first.lightness, second.lightness) - 50

  lightness_scale = 1 + 0.015 * from_middle * (from_middle / from_middle.hypot((20.0).sqrt()))
  chroma_scale = 1 + 0.045 * mean_chroma
  hue_scale = 1 + 0.015 * mean_chroma * hue_factor(mean_hue)

  lightness = (second.lightness - first.lightness) / lightness_scale / weights.lightness
  chroma = (chroma2 - chroma1) / chroma_scale / weights.chroma
  hue = hue_distance(chroma1, chroma2, shorter_turn(hue1, hue2)) / hue_scale / weights.hue

  // This is half of R_T. Its term is folded into the other two by completing the square.
  blueness = (-((mean_hue - 275) / 25).powi(2)).exp()
  rotation = -vividness(mean_chroma) * (60 * blueness).to_radians().sin()
  (lightness, chroma + rotation * hue, hue * (1 - rotation * rotation).sqrt())
}

// Returns the hue that's halfway between two others, by the shorter way.
fn hue_between(first: F64, second: F64) -> F64 {
  middle = mean(first, second)
  if not passes_zero(first, second) { return middle }
  if middle < 180 - hue_slack { middle + 180 } else { middle - 180 }
}

// The root of C^7 / (C^7 + 25^7), which rises from 0 for a gray toward 1.
fn vividness(chroma: F64) -> F64 { (1 / (1 + (25 / chroma).powi(7))).sqrt() }

// The formula's T.
fn hue_factor(hue: F64) -> F64 {
  1
    - 0.17 * cosine(hue - 30)
    + 0.24 * cosine(2 * hue)
    + 0.32 * cosine(3 * hue + 6)
    - 0.20 * cosine(4 * hue - 63)
}

fn cosine(degrees: F64) -> F64 { degrees.to_radians().cos() }

fn mean(first: F64, second: F64) -> F64 { first / 2 + second / 2 }
