import ./bins { Bins }
import ./fraction { Fraction }
import ./sketches { Sketch, probes }

fn dichromat() -> Observer {
  Observer([Curve(Bins([500, 600, 700]), [1.0, -0.25]), Curve(Bins([400, 450, 550]), [1.0, 0.5])])
}

fn white(low: F64, high: F64) -> Light { Light(Curve.flat(Range(low, high), 2.0)) }
fn gray(low: F64, high: F64) -> Surface { Surface(Curve.flat(Range(low, high), 0.5)) }

test "an observer's range spans its channels" {
  expect dichromat().range() == Range(400, 700)
  expect Observer<F64>.new([]) fails :no_channels
}

test "each channel weighs the light by its sensitivity, and ignores what's beyond it" {
  expect dichromat().response(white(400, 700)) == [150.0, 200.0]
  expect dichromat().response(white(300, 830), each(none, some(Extension.nearest)))
    == [150.0, 200.0]
  expect dichromat().surface_response(gray(380, 780), white(300, 830)) == [75.0, 100.0]
}

test "a response is refused if a curve falls short at either end" {
  (low, high) = each((400.001, 700.0), (400.0, 699.999), (800.0, 900.0))
  expect dichromat().response(white(low, high)) fails :uncovered(needed, known)
    and needed == Range(400, 700)
    and known == Range(low, high)
  expect dichromat().surface_response(gray(low, high), white(400, 700)) fails :uncovered(_, _)
  expect dichromat().surface_response(gray(400, 700), white(low, high)) fails :uncovered(_, _)
}

test "an extension fills in what's missing" {
  expect dichromat().response(white(450, 600), :zero) == [200.0, 100.0]
  expect dichromat().response(white(450, 600), :nearest) == [150.0, 200.0]
}

test "a response is the sum over every wavelength" (
  a: Sketch,
  b: Sketch,
  lamp: Sketch,
  paint: Sketch,
  extension: Extension,
) {
  observer = Observer([a.curve<Fraction>(), b.curve<Fraction>()])
  expected = [a, b].map(channel => {
    total = probes(Range(400, 405)).sum(
      at => channel.percent_at(at, :zero) * lamp.percent_at(at, extension)
        * paint.percent_at(at, extension)
    )
    Fraction(total, 100 * 100 * 100 * 10)
  })

  (surface, light) = (Surface(paint.curve<Fraction>()), Light(lamp.curve<Fraction>()))
  expect observer.surface_response(surface, light, extension) == expected
}
