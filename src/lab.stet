// Colors in CIELAB, and which way one is off from another.

part delta_e

import ./fraction { Fraction }
import ./problem { Problem }
import ./sample { finite, is_amount }

// L*, a* and b*.
pub type Lab { pub readonly lightness: F64, pub readonly a: F64, pub readonly b: F64 }
  claim @lightness >= 0 and @lightness.is_finite() and @a.is_finite() and @b.is_finite()

pub Lab is Equal

// ΔL*, Δa*, Δb*, ΔC* and ΔH*, each as the trial less the standard. `hue` is a distance like the
// others, and not an angle.
pub data Offset { lightness: F64, a: F64, b: F64, chroma: F64, hue: F64 }

// Makes a color from the numbers that an instrument gave.
pub fn Lab.new(lightness: F64, a: F64, b: F64) -> Lab fails Problem {
  if not (is_amount(lightness) and a.is_finite() and b.is_finite()) { fail :bad_color }
  Lab { lightness, a, b }
}

// Makes a color from its X, Y and Z, each as a share of the white point's.
internal fn Lab.from_shares(x: F64, y: F64, z: F64) -> Lab fails Problem {
  (by_x, by_y, by_z) = (lightness_of(x), lightness_of(y), lightness_of(z))
  Lab(by_y, 500 * (by_x - by_y) / 116, 200 * (by_y - by_z) / 116)
}

// This is the CIE's 116 f(t) - 16. Working out f(t) itself would cost a dark color its digits.
fn lightness_of(share: F64) -> F64 {
  if share > 216.0 / 24389 { 116 * share.cbrt() - 16 } else { 24389.0 / 27 * share }
}

pub fn Lab.chroma(self) -> F64 fails Problem { finite(@a.hypot(@b)) }

// Returns the hue in degrees, at least 0 and below 360. With no chroma it's 0.
pub fn Lab.hue(self) -> F64 {
  degrees = angle(@a, @b)
  if degrees < 360 { degrees } else { 0 }
}

// Returns which way this color is off from a standard. ΔH* is positive if the shorter way from the
// standard's hue to this one's is upward, or if they're opposite.
pub fn Lab.offset_from(self, standard: Lab) -> Offset fails Problem {
  (own, theirs) = (@chroma(), standard.chroma())
  across = finite(hue_distance(own, theirs, @hue() - standard.hue()).abs())
  Offset {
    lightness: @lightness - standard.lightness,
    a: finite(@a - standard.a),
    b: finite(@b - standard.b),
    chroma: own - theirs,
    hue: if turns_downward(standard, self) { -across } else { across },
  }
}

// Returns the degrees from the a* axis up to a point. Just below that axis, they round to 360.
fn angle(a: F64, b: F64) -> F64 {
  if a == 0 and b == 0 { return 0 }
  degrees = b.atan2(a).abs().to_degrees()
  if b < 0 { 360 - degrees } else { degrees }
}

// Returns ΔH for two chromas whose hues are some degrees apart.
fn hue_distance(first: F64, second: F64, degrees: F64) -> F64 {
  2 * (degrees / 2).to_radians().sin() * first.sqrt() * second.sqrt()
}

// Whether the shorter way from one hue to another is downward, which it isn't if they're the same
// or opposite. This goes by the cross product, since rounded angles can't tell 180° from just over.
fn turns_downward(from: Lab, to: Lab) -> Bool {
  (up, down) = (from.a * to.b, from.b * to.a)
  doubt = 4 * F64.epsilon() * (up.abs() + down.abs()) + F64.smallest_normal()
  if (up - down).abs() > doubt { return up < down }

  // Hues that are opposite in an instrument's decimals seldom are in the nearest floats.
  if cross_product(from, to, number => Fraction.from_float(number)).is_zero() { return false }
  not Fraction(0).is_at_most(cross_product(from, to, number => Fraction.from_binary(number)))
}

fn cross_product(from: Lab, to: Lab, convert: fn(F64) -> Fraction?) -> Fraction {
  exact =
    [from.a, to.b, from.b, to.a].map(number => convert(number) else panic("colors are finite"))
  exact[0].mul(exact[1]).sub(exact[2].mul(exact[3]))
}
