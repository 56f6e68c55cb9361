import ./bins { Bins }
import ./fraction { Fraction }
import ./sketches { Sketch, probes }

fn dichromat() -> Observer {
  Observer([Curve(Bins([500, 600, 700]), [1.0, -0.25]), Curve(Bins([400, 450, 550]), [1.0, 0.5])])
}

fn white(low: F64, high: F64) -> Light { Light(Curve.flat(Range(low, high), 2.0)) }
fn gray(low: F64, high: F64) -> Surface { Surface(Curve.flat(Range(low, high), 0.5)) }

test "an observer's range spans its channels" {
  expect dichromat().range() == Range(400, 700)
  expect Observer<F64>.new([]) fails :no_channels
}

test "each channel weighs the light by its sensitivity, and ignores what's beyond it" {
  expect dichromat().response(white(400, 700)) == [150.0, 200.0]
  expect dichromat().response(white(300, 830), each(none, some(Extension.nearest)))
    == [150.0, 200.0]
  expect dichromat().surface_response(gray(380, 780), white(300, 830)) == [75.0, 100.0]
}

test "a response is refused if a curve falls short at either end" {
  (low, high) = each((400.001, 700.0), (400.0, 699.999), (800.0, 900.0))
  expect dichromat().response(white(low, high)) fails :uncovered(needed, known)
    and needed == Range(400, 700)
    and known == Range(low, high)
  expect dichromat().surface_response(gray(low, high), white(400, 700)) fails :uncovered(_, _)
  expect dichromat().surface_response(gray(400, 700), white(low, high)) fails :uncovered(_, _)
}

test "an extension fills in what's missing" {
  expect dichromat().response(white(450, 600), :zero) == [200.0, 100.0]
  expect dichromat().response(white(450, 600), :nearest) == [150.0, 200.0]
}

test "a response is the sum over every wavelength" (
  a: Sketch,
  b: Sketch,
  lamp: Sketch,
  paint: Sketch,
  extension: Extension,
) {
  observer = Observer([a.curve<Fraction>(), b.curve<Fraction>()])
  expected = [a, b].map(channel => {
    total = probes(Range(400, 405)).sum(
      at => channel.percent_at(at, :zero) * lamp.percent_at(at, extension)
        * paint.percent_at(at, extension)
    )
    Fraction(total, 100 * 100 * 100 * 10)
  })

  (surface, light) = (Surface(paint.curve<Fraction>()), Light(lamp.curve<Fraction>()))
  expect observer.surface_response(surface, light, extension) == expected
}

fn halves(blue: Int, red: Int) -> Curve<Fraction> {
  Curve(Bins([400, 550, 700]), [Fraction(blue, 10), Fraction(red, 10)])
}

test "the lights that part a pair are listed, and no others" {
  eye = Observer([halves(10, 10)])
  (neutral, bluish, shop) = (Surface(halves(5, 5)), Surface(halves(7, 3)), Light(halves(1, 1)))
  lights = [halves(9, 9), halves(1, 3), halves(0, 0), halves(1, 0)].map(curve => Light(curve))
  (warm, blue) = (
    Drift { light: 1, difference: Fraction(1, 10) },
    Drift { light: 3, difference: Fraction(1, 5) },
  )
  expect eye.drifts(neutral, bluish, shop, lights, Fraction(0)) == [warm, blue]

  // A difference of exactly the tolerance is still a match.
  expect eye.drifts(neutral, bluish, shop, lights, Fraction(1, 10)) == [blue]
  expect eye.drifts(neutral, bluish, shop, [], Fraction(0)).is_empty()
  expect eye.drifts(neutral, bluish, lights[3], lights, Fraction(1, 10)) fails :no_match
}

test "drifts aren't worked out from a bad tolerance or a short curve" {
  (paint, short, shop) = (gray(400, 700), gray(400, 650), white(400, 700))
  expect dichromat().drifts(paint, paint, shop, [], each(-0.1, F64.nan())) fails :bad_amount
  expect dichromat().drifts(paint, short, shop, [], 0.01) fails :uncovered(_, _)
  expect dichromat().drifts(short, paint, shop, [], 0.01) fails :uncovered(_, _)
  expect dichromat().drifts(paint, paint, shop, [white(450, 700)], 0.01) fails :uncovered(_, _)
  expect dichromat().drifts(paint, short, shop, [white(450, 700)], 0, :nearest).is_empty()
}

test "the worst channel decides, and negative sensitivities don't cancel out of its scale" {
  (neutral, bluish, shop) = (Surface(halves(5, 5)), Surface(halves(7, 3)), Light(halves(1, 1)))
  eye = Observer([halves(10, 10), halves(10, -10), halves(3, 1)])
  expect eye.difference(neutral, bluish, shop) == Fraction(1, 5)
}

test "a difference is the gap in responses over white's, however bright the light" (
  channel: Sketch,
  lamp: Sketch,
  a: Sketch,
  b: Sketch,
) {
  (eye, light) = (Observer([channel.curve<Fraction>()]), Light(lamp.curve<Fraction>()))
  (first, second) = (Surface(a.curve<Fraction>()), Surface(b.curve<Fraction>()))
  difference = eye.difference(first, second, light, :nearest)
  gap = eye.surface_response(first, light, :nearest)[0]
    .sub(eye.surface_response(second, light, :nearest)[0])
  scaled = difference.mul(eye.response(light, :nearest)[0])
  expect scaled.mul(scaled) == gap.mul(gap)
  expect Fraction(0).is_at_most(difference) and difference.is_at_most(Fraction(1))
  expect eye.difference(second, first, light.scaled(Fraction(1000)), :nearest) == difference
}

test "black and white differ by exactly 1, whatever their bins" {
  count = each(1..40)
  eye = Observer([Curve.flat(Range(400, 700), 0.7)])
  chalk = Surface(Curve(Bins.even(400, 700, count), List.filled(count, 1.0)))
  expect eye.difference(chalk, Surface(Curve.flat(eye.range(), 0.0)), white(400, 700)) == 1
}

test "floats give the exact responses and differences to within rounding, in any unit of light" (
  channel: Sketch,
  lamp: Sketch,
  a: Sketch,
  b: Sketch,
  extension: Extension,
) {
  (exact_eye, exact_light) = (Observer([channel.curve<Fraction>()]), Light(lamp.curve<Fraction>()))
  (exact_first, exact_second) = (Surface(a.curve<Fraction>()), Surface(b.curve<Fraction>()))
  response = try exact_eye.surface_response(exact_first, exact_light, extension)[0].to_float()
  difference =
    try exact_eye.difference(exact_first, exact_second, exact_light, extension).to_float()

  unit = each(1e-290, 1.0, 1e290)
  (eye, light) = (Observer([channel.curve<F64>()]), Light(lamp.curve<F64>()).scaled(unit))
  (first, second) = (Surface(a.curve<F64>()), Surface(b.curve<F64>()))
  expect (eye.surface_response(first, light, extension)[0] / unit).is_near(
    response,
    1e-11 * response,
  )
  expect eye.difference(first, second, light, extension).is_near(difference, 1e-11)

  // No light parts a surface from itself, even with no tolerance.
  expect eye.drifts(first, first, light, [light, Light(b.curve<F64>())], 0, extension).is_empty()
}

test "a very faint light parts just the pairs that a bright one does" {
  eye = Observer([Curve.flat(Range(400, 700), 0.001)])
  (neutral, bluish) = (gray(400, 700), Surface(Curve(Bins([400, 550, 700]), [0.75, 0.25])))
  blue = Light(Curve(Bins([400, 550, 700]), [each(1.0, 5e-321, 1e-322), 0.0]))
  expect eye.drifts(neutral, bluish, white(400, 700), [blue], 0.1)
    == [Drift { light: 0, difference: 0.25 }]
}
