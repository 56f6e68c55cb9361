import ./bins { Bins, Range }
import ./paint_lab { even, flat, lamp, meter, paint, warm }
import ./sketches { Sketch, probes }

fn over(denominator: Int, x: Int, y: Int, z: Int) -> Xyz<Fraction> {
  Xyz { x: Fraction(x, denominator), y: Fraction(y, denominator), z: Fraction(z, denominator) }
}

// Whether each of X, Y and Z is within rounding of the exact one, however small that is.
fn is_close(xyz: Xyz, exact: Xyz<Fraction>) -> Bool {
  [(xyz.x, exact.x), (xyz.y, exact.y), (xyz.z, exact.z)].all(((number, fraction)) => {
    fraction.to_float() is some(nearest) and number.is_near(nearest, 1e-11 * nearest)
  })
}

fn short_gray<N: Sample>() -> Surface<N> {
  Surface(Curve<N>.from_floats(Curve.flat(Range(400, 600), 0.5)))
}

test "an observer needs exactly three channels, and none may be negative" {
  (count, good) = (each(1, 2, 4), even<F64>([1, 0]))
  expect Colorimeter(Observer(List.filled(count, good))) fails :not_three_channels(given)
    and given == count

  var channels = List.filled(3, good)
  channels[each(0..3)] = even<F64>([1, -5e-324])
  expect Colorimeter(Observer(channels)) fails :negative(bin) and bin == Range(550, 700)
}

test "XYZ is scaled so that white has Y = 100, and is exact for fractions" {
  expect meter<Fraction>().white_point(warm<Fraction>()) == over(23, 2600, 2300, 1200)
  expect meter<Fraction>().xyz(paint<Fraction>([0.1, 0.3, 0.8]), warm<Fraction>())
    == over(23, 1540, 1070, 160)

  light = warm<F64>().scaled(each(1.0, 1e-300, 5e-324, 1e305))
  expect meter<F64>().white_point(light).y == 100
  expect is_close(meter<F64>().white_point(light), over(23, 2600, 2300, 1200))
  expect is_close(meter<F64>().xyz(paint<F64>([0.1, 0.3, 0.8]), light), over(23, 1540, 1070, 160))
}

test "XYZ needs a light that reaches Y, and no other channel" {
  orange = paint<F64>([0.1, 0.3, 0.8])
  expect is_close(meter<F64>().xyz(orange, lamp<F64>([0, 0, 1])), over(1, 160, 80, 0))
  expect meter<F64>().white_point(lamp<F64>([0])) fails :unlit(:y, :only)
  expect meter<F64>().xyz(orange, lamp<F64>([0])) fails problem
    and "{problem}" == "the light doesn't reach the Y channel"
}

test "a short curve has no XYZ until it's extended" {
  (measure, gray, light) = (meter<Fraction>(), short_gray<Fraction>(), flat<Fraction>())
  expect measure.xyz(gray, light) fails :uncovered(_, _)
  expect measure.xyz(gray, light, :zero) == over(1, 30, 40, 55)
  expect measure.xyz(gray, light, :nearest) == over(1, 50, 50, 55)

  expect measure.white_point(Light(gray.reflectance)) fails :uncovered(_, _)
  expect measure.white_point(Light(gray.reflectance), :zero) == over(2, 150, 200, 275)
  expect measure.white_point(Light(gray.reflectance), :nearest) == over(1, 100, 100, 110)
}

test "XYZ is the sum over every wavelength, as a percentage of white's Y" (
  eye: [Sketch; 3],
  source: Sketch,
  coat: Sketch,
  extension: Extension,
) {
  sums = eye.map(
    channel => probes(Range(400, 405)).sum(
      at => channel.percent_at(at, :zero) * source.percent_at(at, extension)
        * coat.percent_at(at, extension)
    )
  )
  white = probes(Range(400, 405))
    .sum(at => eye[1].percent_at(at, :zero) * source.percent_at(at, extension))

  exact = Colorimeter(Observer(eye.map(channel => channel.curve<Fraction>())))
  rounded = Colorimeter(Observer(eye.map(channel => channel.curve<F64>())))
  (exact_surface, exact_light) = (Surface(coat.curve<Fraction>()), Light(source.curve<Fraction>()))
  (surface, light) =
    (Surface(coat.curve<F64>()), Light(source.curve<F64>()).scaled(each(1e-300, 1.0, 1e300)))
  if white == 0 {
    expect exact.xyz(exact_surface, exact_light, extension) fails :unlit(:y, :only)
    expect rounded.xyz(surface, light, extension) fails :unlit(:y, :only)
    return
  }

  expected = over(white, sums[0], sums[1], sums[2])
  expect exact.xyz(exact_surface, exact_light, extension) == expected
  expect is_close(rounded.xyz(surface, light, extension), expected)
}

test "a dark surface keeps its digits under a dim light, even if a keen eye or wide bins hide the loss" {
  (sensitivity, top) = each((1.0, 700.0), (1e200, 700.0), (1.0, 1e200))
  bins = Bins([0, top / 2, top])
  measure = Colorimeter(Observer(List.filled(3, Curve(bins, [sensitivity, sensitivity]))))
  xyz = measure.xyz(Surface(Curve(bins, [1e-120, 3e-120])), Light(Curve(bins, [1e-200, 1e-200])))
  expect (xyz.y / 1e-120).is_near(200, 1e-12)
}

test "XYZ is refused if a response or the answer overflows" {
  expect meter<F64>().white_point(lamp<F64>([1e308])) fails :overflow

  lopsided = Colorimeter(Observer([even<F64>([1e200]), even<F64>([1e-200]), even<F64>([1])]))
  expect lopsided.white_point(flat<F64>()) fails :overflow
}
