// Every call that takes an extension uses the one that it's given, on each of its curves, and makes
// no guess when it's given none.

import spectra {
  Bins, Curve, Extension, Filter, Fraction, Light, Observer, Pigment, Range, Surface,
}
import /src/fixtures { meter, paint, to_places }
import /src/sketches { Sketch, probes }

fn any_extension() -> Extension? { each(none, some(Extension.zero), some(Extension.nearest)) }

// Whether a call has to be refused, because one of the sketches falls short of a range.
fn is_a_guess(sketches: [Sketch], range: Range, extension: Extension?) -> Bool {
  extension is none and sketches.any(sketch => {
    own = sketch.bins().range()
    own.low > range.low or own.high < range.high
  })
}

test "lights, filters and surfaces are cropped and extended as asked" (a: Sketch, target: Sketch) {
  (curve, range, extension) = (a.curve<Fraction>(), target.bins().range(), any_extension())
  if is_a_guess([a], range, extension) {
    expect Light(curve).over(range, extension) fails :uncovered(_, _)
    expect Filter(curve).over(range, extension) fails :uncovered(_, _)
    expect Surface(curve).over(range, extension) fails :uncovered(_, _)
    return
  }

  for result in [
    Light(curve).over(range, extension).density,
    Filter(curve).over(range, extension).transmittance,
    Surface(curve).over(range, extension).reflectance,
  ] {
    expect result.range() == range
    for at in probes(range) {
      expect result.at(at) == Fraction(a.percent_at(at, extension else :zero), 100)
    }
  }
}

test "light is dimmed by a filter or a surface that's extended as asked" (lamp: Sketch, a: Sketch) {
  (light, shares, extension) = (Light(lamp.curve<Fraction>()), a.curve<Fraction>(), any_extension())
  if is_a_guess([a], light.range(), extension) {
    expect light.through(Filter(shares), extension) fails :uncovered(_, _)
    expect light.reflected_by(Surface(shares), extension) fails :uncovered(_, _)
    return
  }

  filtered = light.through(Filter(shares), extension)
  expect light.reflected_by(Surface(shares), extension) == filtered
  for at in probes(light.range()) {
    expected = lamp.percent_at(at, :zero) * a.percent_at(at, extension else :zero)
    expect filtered.density.at(at) == Fraction(expected, 100 * 100)
  }
}

// Works out one channel's difference in whole numbers, a tenth of a nanometer at a time.
fn plain_difference(
  sensitivity: fn(F64) -> Int,
  a: Sketch,
  b: Sketch,
  lamp: Sketch,
  extension: Extension,
) -> Fraction {
  var gap = 0, widest = 0
  for at in probes(Range(400, 405)) {
    weight = sensitivity(at) * lamp.percent_at(at, extension)
    gap += weight * (a.percent_at(at, extension) - b.percent_at(at, extension))
    widest += weight.abs() * 100
  }

  if widest == 0 { Fraction(0) } else { Fraction(gap.abs(), widest) }
}

test "a difference is the worst channel's, with each curve extended as asked" (
  cone: Sketch,
  signed: Sketch,
  a: Sketch,
  b: Sketch,
  lamp: Sketch,
) {
  // The second channel is negative in places.
  opponent = Curve(signed.bins(), signed.steps.map(step => Fraction(step.percent - 50, 100)))
  eye = Observer([cone.curve<Fraction>(), opponent])
  (first, second) = (Surface(a.curve<Fraction>()), Surface(b.curve<Fraction>()))
  (light, extension) = (Light(lamp.curve<Fraction>()), any_extension())
  if is_a_guess([a, b, lamp], eye.range(), extension) {
    expect eye.difference(first, second, light, extension) fails :uncovered(_, _)
    return
  }

  how = extension else :zero
  by_cone = plain_difference(at => cone.percent_at(at, :zero), a, b, lamp, how)
  by_opponent = plain_difference(at => {
    if opponent.range().has(at) { signed.percent_at(at, :zero) - 50 } else { 0 }
  }, a, b, lamp, how)

  expect eye.difference(first, second, light, extension)
    == if by_cone.is_at_most(by_opponent) { by_opponent } else { by_cone }
}

test "whether a short light parts a pair depends on how it's extended" {
  eye = Observer([Curve.flat(Range(400, 700), 1.0)])
  neutral = Surface(Curve.flat(eye.range(), 0.5))
  bluish = Surface(Curve(Bins([400, 550, 700]), [0.75, 0.25]))
  (white, blue) = (Light(Curve.flat(eye.range(), 1.0)), Light(Curve.flat(Range(400, 550), 1.0)))
  expect eye.drifts(neutral, bluish, white, [blue], 0.1, :zero).map(drift => drift.difference)
    == [0.25]
  expect eye.drifts(neutral, bluish, white, [blue], 0.1, :nearest).is_empty()

  // The same goes for the light that they're said to match under.
  expect eye.drifts(neutral, bluish, blue, [], 0.1) fails :uncovered(_, _)
  expect eye.drifts(neutral, bluish, blue, [], 0.1, :zero) fails :no_match
  expect eye.drifts(neutral, bluish, blue, [], 0.1, :nearest).is_empty()
}

test "a short light is extended as asked for a color or a difference, however faint it is" {
  (extension, color, difference) = each(
    (Extension.zero, (59.434304, -17.328737, 31.911424), 0.175),
    (Extension.nearest, (68.020615, 23.814309, 46.715408), 0.14),
  )
  light = Light(Curve.flat(Range(400, 600), each(1.0, 5e-324)))
  (orange, amber) = (paint<F64>([0.1, 0.3, 0.8]), paint<F64>([0.1, 0.5, 0.8]))
  expect to_places(meter<F64>().lab(orange, light, extension), 6) == color
  expect meter<F64>().observer.difference(orange, amber, light, extension).round_to(6) == difference
}

// A pigment's two curves need the same range, and here they have different bins.
fn sketched_pigment(absorption: Sketch, scattering: Sketch) -> Pigment {
  range = absorption.bins().range()
  Pigment(absorption.curve<F64>(), scattering.curve<F64>().over(range, :nearest))
}

// Returns the K and S of that pigment at a wavelength.
fn coefficients_at(
  absorption: Sketch,
  scattering: Sketch,
  at: F64,
  extension: Extension,
) -> (F64, F64) {
  range = absorption.bins().range()
  if extension == :zero and not range.has(at) { return (0, 0) }
  inside = at.clamp(range.low + 0.05, range.high - 0.05)
  (
    F64(absorption.percent_at(inside, :nearest)) / 100,
    F64(scattering.percent_at(inside, :nearest)) / 100,
  )
}

// Kubelka's hyperbolic solution as the textbook has it, with its limits where K or S is zero.
fn textbook_coat(k: F64, s: F64, thickness: F64, ground: F64) -> F64 {
  if s == 0 { return ground * (-2 * k * thickness).exp() }
  if k == 0 { return 1 - (1 - ground) / (1 + (1 - ground) * s * thickness) }
  a = 1 + k / s
  b = (a * a - 1).sqrt()
  b_coth = b / (b * s * thickness).tanh()
  (1 - ground * (a - b_coth)) / (a - ground + b_coth)
}

test "a coat follows the model, with its pigment extended as asked" (
  k: Sketch,
  s: Sketch,
  under: Sketch,
) {
  (pigment, ground, extension) =
    (sketched_pigment(k, s), Surface(under.curve<F64>()), any_extension())
  if is_a_guess([k], ground.range(), extension) {
    expect pigment.coat_on(ground, 1.5, extension) fails :uncovered(_, _)
    return
  }

  coat = pigment.coat_on(ground, 1.5, extension)
  expect coat.range() == ground.range()
  for at in probes(ground.range()) {
    (absorption, scattering) = coefficients_at(k, s, at, extension else :zero)
    expected = textbook_coat(absorption, scattering, 1.5, F64(under.percent_at(at, :zero)) / 100)
    expect (try coat.reflectance.at(at)).is_near(expected, 1e-12)
  }
}

test "a blend weighs K and S by amount, with each pigment extended as asked" (
  k1: Sketch,
  s1: Sketch,
  k2: Sketch,
  s2: Sketch,
) {
  (parts, extension) =
    ([(sketched_pigment(k1, s1), 1.0), (sketched_pigment(k2, s2), 3.0)], any_extension())
  (one, two) = (k1.bins().range(), k2.bins().range())
  span = Range(min(one.low, two.low), max(one.high, two.high))
  if is_a_guess([k1, k2], span, extension) {
    expect Pigment.blend(parts, extension) fails :uncovered(_, _)
    return
  }

  blend = Pigment.blend(parts, extension)
  expect blend.range() == span
  for at in probes(span) {
    how = extension else :zero
    (first, second) = (coefficients_at(k1, s1, at, how), coefficients_at(k2, s2, at, how))
    expect (try blend.absorption.at(at)).is_near((first.0 + 3 * second.0) / 4, 1e-15)
    expect (try blend.scattering.at(at)).is_near((first.1 + 3 * second.1) / 4, 1e-15)
  }
}

test "no call extends a curve by default" {
  (short, long) = (Curve.flat(Range(400, 600), 0.5), Curve.flat(Range(400, 700), 0.5))
  (eye, gray, white) = (Observer([long]), Surface(long), Light(long))
  expect Light(short).over(long.range()) fails :uncovered(_, _)
  expect Filter(short).over(long.range()) fails :uncovered(_, _)
  expect Surface(short).over(long.range()) fails :uncovered(_, _)
  expect Filter(short).stacked(Filter(long)) fails :uncovered(_, _)
  expect eye.difference(gray, gray, Light(short)) fails :uncovered(_, _)
  expect eye.difference(gray, Surface(short), white) fails :uncovered(_, _)
}
