// Colors in CIELAB, and which way one is off from another.

part delta_e

import ./problem { Problem }
import ./sample { finite, is_amount }

// Answers jump where hues are opposite, or where one is 0. Colors that are exactly there seldom are
// once they've been rounded, so an angle within this many degrees counts as being there.
const hue_slack = 1e-10

// Shares of the white point that are this close, relative to their size, count as equal. Otherwise
// a paint that matches a gray would get its hue from how they rounded.
const share_slack = 1e-13

// L*, a* and b*.
pub type Lab { pub readonly lightness: F64, pub readonly a: F64, pub readonly b: F64 }
  claim @lightness >= 0 and @lightness.is_finite() and @a.is_finite() and @b.is_finite()

pub Lab is Equal

// ΔL*, Δa*, Δb*, ΔC* and ΔH*, each as the trial less the standard. `hue` is a distance like the
// others, and not an angle.
pub data Offset { lightness: F64, a: F64, b: F64, chroma: F64, hue: F64 }

// Makes a color from the numbers that an instrument gave.
pub fn Lab.new(lightness: F64, a: F64, b: F64) -> Lab fails Problem {
  claim succeeds == (lightness >= 0 and [lightness, a, b].all(number => number.is_finite()))
  claim if succeeds {
    identical((result.lightness, result.a, result.b), (lightness, a, b))
  }

  if not (is_amount(lightness) and a.is_finite() and b.is_finite()) { fail :bad_color }
  Lab { lightness, a, b }
}

// Makes a color from its X, Y and Z, each as a share of the white point's.
internal fn Lab.from_shares(x: F64, y: F64, z: F64) -> Lab {
  claim if identical(x, y) and identical(y, z) { result.a == 0 and result.b == 0 }

  Lab(lightness_of(y), 500 * f_gap(x, y), 200 * f_gap(y, z)) catch _ {
    panic("shares are finite and not negative")
  }
}

// Returns the CIE's f of one share, less that of another.
fn f_gap(first: F64, second: F64) -> F64 {
  if (first - second).abs() <= share_slack * max(first, second) { return 0 }
  (lightness_of(first) - lightness_of(second)) / 116
}

// This is the CIE's 116 f(t) - 16. Working out f(t) itself would cost a dark color its digits.
fn lightness_of(share: F64) -> F64 {
  if share > 216.0 / 24389 { 116 * share.cbrt() - 16 } else { 24389.0 / 27 * share }
}

pub fn Lab.chroma(self) -> F64 fails Problem { finite(@a.hypot(@b)) }

// Returns the hue in degrees, at least 0 and below 360. With no chroma it's 0.
pub fn Lab.hue(self) -> F64 {
  claim if @a == 0 and @b == 0 { result == 0 }
  tested claim 0 <= result < 360

  angle(@a, @b)
}

// Returns which way this color is off from a standard. ΔH* is positive if the shorter way from the
// standard's hue to this one's is upward, or if they're opposite.
pub fn Lab.offset_from(self, standard: Lab) -> Offset fails Problem {
  claim if succeeds {
    result.lightness == @lightness - standard.lightness
      and result.a == @a - standard.a
      and result.b == @b - standard.b
  } else {
    fails :overflow
  }

  (own, theirs) = (@chroma(), standard.chroma())
  turn = shorter_turn(standard.hue(), @hue())
  upward_if_opposite = if turn <= hue_slack - 180 { -turn } else { turn }
  Offset {
    lightness: @lightness - standard.lightness,
    a: finite(@a - standard.a),
    b: finite(@b - standard.b),
    chroma: own - theirs,
    hue: finite(hue_distance(own, theirs, upward_if_opposite)),
  }
}

// Returns the degrees from the a* axis up to a point.
fn angle(a: F64, b: F64) -> F64 {
  if a == 0 and b == 0 { return 0 }
  degrees = b.atan2(a).abs().to_degrees()
  if b >= 0 { return degrees }
  if degrees > hue_slack { 360 - degrees } else { 0 }
}

// Whether two hues are more than 180° apart, so that the shorter way between them passes 0.
fn passes_zero(from: F64, to: F64) -> Bool { (to - from).abs() > 180 + hue_slack }

// Returns the degrees from one hue to another by the shorter way.
fn shorter_turn(from: F64, to: F64) -> F64 {
  if not passes_zero(from, to) { return to - from }
  if from < to { to - from - 360 } else { to - from + 360 }
}

// Returns ΔH for two chromas whose hues are some degrees apart.
fn hue_distance(first: F64, second: F64, degrees: F64) -> F64 {
  if first == 0 or second == 0 { return 0 }  // The product could be -0, which prints with a sign.
  2 * (degrees / 2).to_radians().sin() * first.sqrt() * second.sqrt()
}
