// Measures surfaces as a paint lab does, for an observer whose channels are X, Y and Z.

part metamerism

import ./bins { Range }
import ./curve { Curve, Extension }
import ./fraction { Fraction }
import ./lab { Formula, Lab, Offset }
import ./light { Light }
import ./observer { Observer }
import ./problem { Channel, Problem, WhichLight }
import ./ratio { ratio }
import ./sample { Sample, as_fraction, is_amount, is_level, rounded }
import ./surface { Surface }
import ./underflow { Integrand, Unrounded, may_have_underflowed }

pub type Colorimeter<N: Sample = F64> { pub readonly observer: Observer<N> }
  claim @observer.channels.size == 3

pub Colorimeter is Equal

pub data Xyz<N: Sample = F64> { x: N, y: N, z: N }

// Takes an observer whose channels are X, Y and Z, in that order, and are nowhere negative.
pub fn Colorimeter.new(take observer: Observer<N>) -> Colorimeter<N> fails Problem {
  claim succeeds
    == (observer.channels.size == 3 and every channel in observer.channels {
      every value in channel.values { N.zero().never_exceeds(value) }
    })

  claim if succeeds { identical(result.observer, observer) }

  if observer.channels.size != 3 { fail :not_three_channels(observer.channels.size) }
  for channel in observer.channels { channel.check_not_negative() }
  Colorimeter { observer }
}

// Returns a surface's responses under a light, scaled so that a perfect white has Y = 100. Both
// have to cover the observer's range or be extended to it, and the light has to reach Y.
pub fn Colorimeter.xyz(
  self,
  surface: Surface<N>,
  light: Light<N>,
  extension: Extension? = none,
) -> Xyz<N> fails Problem {
  claim (fails :uncovered(_, _)) == @needs_a_guess(surface, light, extension)
  claim if N.is_exact() and not @needs_a_guess(surface, light, extension) {
    @observer.surface_response(surface, light, extension) returns seen
      and @observer.response(light, extension) returns white
      and if as_fraction(white[1]).is_zero() {
        fails :unlit(:y, _)
      } else {
        succeeds
          and is_percent(result.x, seen[0], white[1])
          and is_percent(result.y, seen[1], white[1])
          and is_percent(result.z, seen[2], white[1])
      }
  }

  @check_covered(surface, light, extension)
  (seen, white) = (@read(surface, light, extension), @read_white(light, extension))
  if white.y.is_zero() { fail :unlit(:y, :only) }
  Xyz {
    x: percent<N>(seen.x, white.y),
    y: percent<N>(seen.y, white.y),
    z: percent<N>(seen.z, white.y),
  }
}

// Returns the XYZ of a perfect white under a light.
pub fn Colorimeter.white_point(self, light: Light<N>, extension: Extension? = none) -> Xyz<N>
    fails Problem {
  @xyz(@white(), light, extension)
}

fn Colorimeter.white(self) -> Surface<N> {
  Surface(Curve.flat(@observer.range(), N.one())) catch _ { panic("1 is a share") }
}

// Returns a surface's color under a light, against that light's white point. The light has to reach
// all three channels.
pub fn Colorimeter.lab(
  self,
  surface: Surface<N>,
  light: Light<N>,
  extension: Extension? = none,
) -> Lab fails Problem {
  claim (fails :uncovered(_, _)) == @needs_a_guess(surface, light, extension)
  claim if fails {
    fails :uncovered(_, _) or fails :unlit(_, _) or fails :overflow
  }

  // A gray's color is neutral, and depends on nothing but its reflectance.
  claim every share: N {
    if succeeds and is_gray(surface, share, @observer.range(), extension) {
      result.a == 0
        and result.b == 0
        and color_of(gray(share)) returns color
        and identical(result, color)
    }
  }

  color_of(@shares(surface, light, :only, extension))
}

// Returns a surface's X, Y and Z, each as a share of the white point's. If the light misses a
// channel, the refusal calls it `which`.
fn Colorimeter.shares(
  self,
  surface: Surface<N>,
  light: Light<N>,
  which: WhichLight,
  extension: Extension?,
) -> Xyz<Fraction> fails Problem {
  claim (fails :uncovered(_, _)) == @needs_a_guess(surface, light, extension)
  claim if fails {
    fails :uncovered(_, _) or fails :unlit(_, _) or fails :overflow
  }

  claim every share: N {
    if succeeds and is_gray(surface, share, @observer.range(), extension) {
      identical(result, gray(share))
    }
  }

  @check_covered(surface, light, extension)
  white = @read_white(light, extension)
  if first_zero(white) is some(channel) { fail :unlit(channel, which) }

  // A gray needs no reading, so it's exactly neutral and equally light, however many bins round.
  fitted = surface.reflectance.over(@observer.range(), extension)
  prove every share: N {
    if is_gray(surface, share, @observer.range(), extension) {
      every value in fitted.values { identical(value, share) }
    }
  } by {
    gray_is_level(surface, share, fitted, @observer.range(), extension)
  }

  if is_level(fitted.values) { return gray(fitted.values[0]) }

  seen = @read(surface, light, extension)
  Xyz { x: seen.x.div(white.x), y: seen.y.div(white.y), z: seen.z.div(white.z) }
}

// A short curve is refused before anything is read, since reading can fail for a light that's dark
// or too bright. If both curves are short, it's the light that's named.
fn Colorimeter.check_covered(self, surface: Surface<N>, light: Light<N>, extension: Extension?)
    fails Problem {
  claim if @needs_a_guess(surface, light, extension) { fails :uncovered(_, _) } else { succeeds }
  claim if fails :uncovered(_, known) {
    known == if @observer.is_inside(light.range()) { surface.range() } else { light.range() }
  }

  light.density.check_reaches(@observer.range(), extension)
  surface.reflectance.check_reaches(@observer.range(), extension)
}

fn gray<N: Sample>(reflectance: N) -> Xyz<Fraction> {
  share = as_fraction(reflectance)
  Xyz { x: share, y: share, z: share }
}

fn first_zero(xyz: Xyz<Fraction>) -> Channel? {
  if xyz.x.is_zero() { return :x }
  if xyz.y.is_zero() { return :y }
  if xyz.z.is_zero() { :z } else { none }
}

fn color_of(shares: Xyz<Fraction>) -> Lab fails Problem {
  claim if fails { fails :overflow }
  claim if succeeds and identical(shares.x, shares.y) and identical(shares.y, shares.z) {
    result.a == 0 and result.b == 0
  }

  Lab.from_shares(rounded<F64>(shares.x), rounded<F64>(shares.y), rounded<F64>(shares.z))
}

fn percent<N: Sample>(part: Fraction, whole: Fraction) -> N fails Problem {
  require not whole.is_zero()

  rounded<N>(part.mul(Fraction.from_int(100)).div(whole))
}

// Returns a surface's responses. They're fractions even for curves of floats, so that no ratio of
// them underflows or overflows on the way to an answer.
fn Colorimeter.read(
  self,
  surface: Surface<N>,
  light: Light<N>,
  extension: Extension?,
) -> Xyz<Fraction> fails Problem {
  claim (fails :uncovered(_, _)) == @needs_a_guess(surface, light, extension)
  claim if fails {
    fails :uncovered(_, _) or (fails :overflow and not N.is_exact())
  }

  claim if N.is_exact() and succeeds {
    @observer.surface_response(surface, light, extension) returns seen
      and identical(result, as_fractions(seen))
  }

  @without_underflow(
    @observer.surface_response(surface, light, extension),
    surface,
    light,
    extension,
  )
}

// The same for a perfect white.
fn Colorimeter.read_white(self, light: Light<N>, extension: Extension?) -> Xyz<Fraction>
    fails Problem {
  claim (fails :uncovered(_, _)) == (extension is none and not @observer.is_inside(light.range()))
  claim if fails {
    fails :uncovered(_, _) or (fails :overflow and not N.is_exact())
  }

  claim if N.is_exact() and succeeds {
    @observer.response(light, extension) returns white and identical(result, as_fractions(white))
  }

  @without_underflow(@observer.response(light, extension), @white(), light, extension)
}

// Takes a surface's responses, and works them out again in fractions if they may have lost digits.
fn Colorimeter.without_underflow(
  self,
  responses: [N],
  surface: Surface<N>,
  light: Light<N>,
  extension: Extension?,
) -> Xyz<Fraction> {
  require responses.size == 3

  claim if N.is_exact() { identical(result, as_fractions(responses)) }

  factors: [read Curve<N>; 2] = [surface.reflectance, light.density]
  {
    is_faint = Channel.all.any(name => {
      (response, channel) = (responses[Int(name)], @observer.channels[Int(name)])
      may_have_underflowed(response, channel, factors, extension, gain_of(channel))
    })

    if not is_faint { return as_fractions(responses) }

    reflected = Unrounded(light.density.over(@observer.range(), extension))
      .product(Unrounded(surface.reflectance), extension)
    as_fractions(
      @observer.channels.map(channel => Unrounded(channel).product(reflected, none).area())
    )
  } catch _ {
    panic("these curves have given a response, and fractions can't overflow")
  }
}

// Reflected light is multiplied by a channel's sensitivity, and so is what it lost to underflow.
fn gain_of<N: Sample>(channel: Curve<N>) -> N {
  var gain = N.one()
  for value in channel.values {
    if gain.is_at_most(value) { gain = value }
  }

  gain
}

fn as_fractions<N: Sample>(responses: [N]) -> Xyz<Fraction> {
  require responses.size == 3

  Xyz { x: as_fraction(responses[0]), y: as_fraction(responses[1]), z: as_fraction(responses[2]) }
}

spec fn Colorimeter.needs_a_guess(
  self,
  surface: Surface<N>,
  light: Light<N>,
  extension: Extension?,
) -> Bool {
  extension is none
    and not (@observer.is_inside(surface.range()) and @observer.is_inside(light.range()))
}

// Whether `number` is exactly 100 times part / whole.
spec fn is_percent<N: Sample>(number: N, part: N, whole: N) -> Bool {
  number.exact().times(whole.exact()) == part.exact().times(ratio(100, 1))
}

// Whether a surface reflects the same share all across a range, once it's been extended.
spec fn is_gray<N: Sample>(
  surface: Surface<N>,
  share: N,
  range: Range,
  extension: Extension?,
) -> Bool {
  share.never_exceeds(share) and every wavelength: F64 {
    if range.low <= wavelength < range.high {
      identical(surface.reflectance.level(wavelength, extension), share)
    }
  }
}

proof fn gray_is_level<N: Sample>(
  surface: Surface<N>,
  share: N,
  fitted: Curve<N>,
  range: Range,
  extension: Extension?,
) {
  require fitted.is_fitted(surface.reflectance, range, extension)
  require is_gray(surface, share, range, extension)

  claim every value in fitted.values { identical(value, share) }

  prove every i, value in fitted.values {
    identical(value, fitted.level(fitted.bins.edges[i], none))
  }
}
