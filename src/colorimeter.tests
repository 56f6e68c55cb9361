import ./bins { Bins }
import ./fixtures { even, flat, lamp, meter, paint, to_places, warm }
import ./sketches { Sketch, probes }

fn exact_xyz(x: Int, y: Int, z: Int, denominator: Int) -> Xyz<Fraction> {
  Xyz { x: Fraction(x, denominator), y: Fraction(y, denominator), z: Fraction(z, denominator) }
}

// Whether each of X, Y and Z is within rounding of the exact one, however small that is.
fn is_close(xyz: Xyz, exact: Xyz<Fraction>) -> Bool {
  [(xyz.x, exact.x), (xyz.y, exact.y), (xyz.z, exact.z)].all(((number, fraction)) => {
    fraction.to_float() is some(nearest) and number.is_near(nearest, 1e-11 * nearest)
  })
}

fn short_gray<N: Sample>() -> Surface<N> {
  Surface(Curve<N>.from_floats(Curve.flat(Range(400, 600), 0.5)))
}

test "an observer needs exactly three channels, and none may be negative" {
  (count, good) = (each(1, 2, 4), even<F64>([1, 0]))
  expect Colorimeter(Observer(List.filled(count, good))) fails :not_three_channels(given)
    and given == count

  var channels = List.filled(3, good)
  channels[each(0..3)] = even<F64>([1, -5e-324])
  expect Colorimeter(Observer(channels)) fails :negative(bin) and bin == Range(550, 700)
}

test "XYZ is scaled so that white has Y = 100, and is exact for fractions" {
  expect meter<Fraction>().white_point(warm<Fraction>())
    == exact_xyz(2600, 2300, 1200, denominator: 23)
  expect meter<Fraction>().xyz(paint<Fraction>([0.1, 0.3, 0.8]), warm<Fraction>())
    == exact_xyz(1540, 1070, 160, denominator: 23)

  light = warm<F64>().scaled(each(1.0, 1e-300, 5e-324, 1e305))
  expect meter<F64>().white_point(light).y == 100
  expect is_close(meter<F64>().white_point(light), exact_xyz(2600, 2300, 1200, denominator: 23))
  expect is_close(
    meter<F64>().xyz(paint<F64>([0.1, 0.3, 0.8]), light),
    exact_xyz(1540, 1070, 160, denominator: 23),
  )
}

test "XYZ needs a light that reaches Y, and no other channel" {
  orange = paint<F64>([0.1, 0.3, 0.8])
  expect is_close(
    meter<F64>().xyz(orange, lamp<F64>([0, 0, 1])),
    exact_xyz(160, 80, 0, denominator: 1),
  )
  expect meter<F64>().white_point(lamp<F64>([0])) fails :unlit(:y, :only)
  expect meter<F64>().xyz(orange, lamp<F64>([0])) fails problem
    and "{problem}" == "the light doesn't reach the Y channel"
}

test "a short curve has no XYZ until it's extended" {
  (measure, gray, light) = (meter<Fraction>(), short_gray<Fraction>(), flat<Fraction>())
  expect measure.xyz(gray, light) fails :uncovered(_, _)
  expect measure.xyz(gray, light, :zero) == exact_xyz(30, 40, 55, denominator: 1)
  expect measure.xyz(gray, light, :nearest) == exact_xyz(50, 50, 55, denominator: 1)

  expect measure.white_point(Light(gray.reflectance)) fails :uncovered(_, _)
  expect measure.white_point(Light(gray.reflectance), :zero)
    == exact_xyz(150, 200, 275, denominator: 2)
  expect measure.white_point(Light(gray.reflectance), :nearest)
    == exact_xyz(100, 100, 110, denominator: 1)
}

test "XYZ is the sum over every wavelength, as a percentage of white's Y" (
  eye: [Sketch; 3],
  source: Sketch,
  coat: Sketch,
  extension: Extension,
) {
  sums = eye.map(
    channel => probes(Range(400, 405)).sum(
      at => channel.percent_at(at, :zero) * source.percent_at(at, extension)
        * coat.percent_at(at, extension)
    )
  )
  white = probes(Range(400, 405))
    .sum(at => eye[1].percent_at(at, :zero) * source.percent_at(at, extension))

  exact = Colorimeter(Observer(eye.map(channel => channel.curve<Fraction>())))
  rounded = Colorimeter(Observer(eye.map(channel => channel.curve<F64>())))
  (exact_surface, exact_light) = (Surface(coat.curve<Fraction>()), Light(source.curve<Fraction>()))
  (surface, light) =
    (Surface(coat.curve<F64>()), Light(source.curve<F64>()).scaled(each(1e-300, 1.0, 1e300)))
  if white == 0 {
    expect exact.xyz(exact_surface, exact_light, extension) fails :unlit(:y, :only)
    expect rounded.xyz(surface, light, extension) fails :unlit(:y, :only)
    return
  }

  expected = exact_xyz(sums[0], sums[1], sums[2], denominator: white)
  expect exact.xyz(exact_surface, exact_light, extension) == expected
  expect is_close(rounded.xyz(surface, light, extension), expected)
}

test "a dark surface keeps its digits under a dim light, even if a keen eye or wide bins hide the loss" {
  (sensitivity, top) = each((1.0, 700.0), (1e200, 700.0), (1.0, 1e200))
  bins = Bins([0, top / 2, top])
  measure = Colorimeter(Observer(List.filled(3, Curve(bins, [sensitivity, sensitivity]))))
  xyz = measure.xyz(Surface(Curve(bins, [1e-120, 3e-120])), Light(Curve(bins, [1e-200, 1e-200])))
  expect (xyz.y / 1e-120).is_near(200, 1e-12)
}

test "XYZ is refused if a response or the answer overflows" {
  expect meter<F64>().white_point(lamp<F64>([1e308])) fails :overflow

  lopsided = Colorimeter(Observer([even<F64>([1e200]), even<F64>([1e-200]), even<F64>([1])]))
  expect lopsided.white_point(flat<F64>()) fails :overflow
}

test "CIELAB is the same for floats and fractions, however faint or bright the light" {
  scale = each(1.0, 1e-300, 5e-324, 1e305)
  far_beyond_floats = (try Fraction.from_float(scale)).mul(try Fraction.from_float(scale))
  for color in [
    meter<F64>().lab(paint<F64>([0.1, 0.3, 0.8]), warm<F64>().scaled(scale)),
    meter<Fraction>()
      .lab(paint<Fraction>([0.1, 0.3, 0.8]), warm<Fraction>().scaled(far_beyond_floats)),
  ] {
    expect to_places(color, 4) == (73.8828, 32.4805, 52.7958)
    expect (color.chroma().round_to(4), color.hue().round_to(4)) == (61.9869, 58.3998)
  }
}

test "grays have the CIE's lightness, on both parts of its curve" {
  (share, lightness) = each((1.0, 100.0), (0.18, 49.4961), (0.005, 4.5165), (0.0, 0.0))
  expect to_places(meter<F64>().lab(paint<F64>([share]), warm<F64>()), 4) == (lightness, 0, 0)
  expect to_places(meter<Fraction>().lab(paint<Fraction>([share]), warm<Fraction>()), 4)
    == (lightness, 0, 0)
}

test "a gray is neutral, and equally light under every light" (source: Sketch, coat: Sketch) {
  (level, bins) = (F64(coat.steps[0].percent) / 100, coat.bins())
  gray = Surface(Curve(bins, List.filled(bins.count(), level)))
  light =
    lamp<F64>(source.steps.map(step => F64(step.percent) + 0.1)).scaled(each(1e-320, 0.7, 1e300))
  color = meter<F64>().lab(gray, light, :nearest)
  expect color == meter<F64>().lab(paint<F64>([level]), flat<F64>())
  expect color.chroma() == 0 and color.hue() == 0
}

// A meter whose channels don't overlap.
fn one_band_each() -> Colorimeter {
  Colorimeter(Observer([even<F64>([0.1, 0, 0]), even<F64>([0, 0.1, 0]), even<F64>([0, 0, 0.1])]))
}

test "CIELAB needs a light that reaches every channel, however faintly" {
  measure = one_band_each()
  (missed, surface) = (each(Channel.all), paint<F64>([0.1, 0.3, 0.8]))
  var values: List<F64> = [1e300, 1e300, 1e300]
  values[Int(missed)] = 0
  expect measure.lab(each(surface, paint<F64>([0.5])), lamp<F64>(values)) fails :unlit(
    channel, :only,
  ) and channel == missed

  values[Int(missed)] = 5e-324
  expect measure.lab(surface, lamp<F64>(values))
      .delta_e(measure.lab(surface, flat<F64>()), Formula.cie76())
    < 1e-12
}

test "a response that's truly zero doesn't hide an underflow in another, or in white's" {
  measure = one_band_each()
  var shares: List<F64> = [0.1, 0.3, 0.8], values: List<F64> = [1, 1, 1]
  shares[each(0..3)] = 0
  values[each(0..3)] = 5e-324
  expect measure.lab(paint<F64>(shares), lamp<F64>(values))
      .delta_e(Lab.from_shares(shares[0], shares[1], shares[2]), Formula.cie76())
    < 1e-12
}

test "a refusal names the channel that the light missed" {
  expect meter<F64>().lab(paint<F64>([0.1, 0.3, 0.8]), lamp<F64>([0, 0, 1])) fails problem
    and "{problem}" == "the light doesn't reach the Z channel"
}

test "a short curve has no CIELAB until it's extended" {
  (measure, gray, light) = (meter<F64>(), short_gray<F64>(), flat<F64>())
  expect measure.lab(gray, light) fails :uncovered(_, _)
  expect to_places(measure.lab(gray, light, :zero), 4) == (69.4695, -33.6867, -11.3788)
  expect to_places(measure.lab(gray, light, :nearest), 4) == (76.0693, 0, 0)
  expect measure.lab(paint<F64>([0.5]), Light(gray.reflectance)) fails :uncovered(_, _)
}

fn check_short_light_is_named<N: Sample>() {
  (measure, gray) = (meter<N>(), short_gray<N>())
  light = Light(Curve.flat(Range(450, 700), N.one()))
  refusal = "a curve from 450 to 700 nm doesn't cover 400 to 700 nm: say how to extend it"
  expect measure.xyz(gray, light) fails problem and "{problem}" == refusal
  expect measure.lab(gray, light) fails problem and "{problem}" == refusal
  expect measure.observer.difference(gray, paint<N>([0.5]), light) fails problem
    and "{problem}" == refusal
}

test "if the light and the surface both fall short, the refusal names the light" {
  check_short_light_is_named<F64>()
  check_short_light_is_named<Fraction>()
}

test "a short surface is refused before a light that's dark or too bright" {
  (level, otherwise) = each((0.0, Problem.unlit(:x, :only)), (1e308, Problem.overflow))
  (measure, light) = (meter<F64>(), lamp<F64>([level]))
  short = Problem.uncovered(Range(400, 700), Range(400, 600))
  expect measure.xyz(short_gray<F64>(), light) fails problem and problem == short
  expect measure.lab(short_gray<F64>(), light) fails problem and problem == short
  expect measure.lab(paint<F64>([0.5]), light) fails problem and problem == otherwise
}

// The CIE's f, as its standard has it.
fn cie_f(t: F64) -> F64 {
  if t > 216.0 / 24389 { t.pow(1.0 / 3) } else { (24389.0 / 27 * t + 16) / 116 }
}

test "CIELAB follows the CIE's formulas, from sums over every wavelength" (
  eye: [Sketch; 3],
  source: Sketch,
  coat: Sketch,
  extension: Extension,
) {
  // Dimming the surface brings it to the straight part of f.
  (dimming, wavelengths) = (each(1.0, 0.02), probes(Range(400, 405)))
  surface = Surface(Curve(coat.bins(), coat.curve<F64>().values.map(value => dimming * value)))
  light = Light(source.curve<F64>()).scaled(each(1e-300, 1.0, 1e300))
  measure = Colorimeter(Observer(eye.map(channel => channel.curve<F64>())))

  var f = List<F64>()
  for i, channel in eye {
    weights =
      wavelengths.map(at => (at, channel.percent_at(at, :zero) * source.percent_at(at, extension)))
    white = weights.sum(((_, weight)) => 100 * weight)
    if white == 0 {
      expect measure.lab(surface, light, extension) fails :unlit(missed, :only) and Int(missed) == i
      return
    }

    seen = weights.sum(((at, weight)) => weight * coat.percent_at(at, extension))
    f.push(cie_f(dimming * F64(seen) / F64(white)))
  }

  color = measure.lab(surface, light, extension)
  expect color.lightness.is_near(116 * f[1] - 16, 1e-9)
  expect color.a.is_near(500 * (f[0] - f[1]), 1e-9) and color.b.is_near(200 * (f[1] - f[2]), 1e-9)
}

// CIELAB is linear for very dark paint, so these lie on exactly opposite sides of a gray.
test "surfaces of opposite hues stay opposite, however the light is dimmed" {
  (first, second) = each(
    (paint<F64>([0.003, 0.004, 0.006]), paint<F64>([0.005, 0.004, 0.002])),
    (paint<F64>([0.004, 0.004, 0.006]), paint<F64>([0.004, 0.004, 0.001])),
  )
  (measure, formula) = (meter<F64>(), Formula.ciede2000())
  expected = measure.lab(first, warm<F64>()).delta_e(measure.lab(second, warm<F64>()), formula)
  for percentage in 1..100 {
    light = warm<F64>().scaled(F64(percentage) / 100)
    (one, two) = (measure.lab(first, light), measure.lab(second, light))
    expect one.offset_from(two).hue > 0 and two.offset_from(one).hue > 0
    expect one.delta_e(two, formula).is_near(expected, 1e-12)
  }
}

test "a hue of 0 doesn't turn into 360 when the light is dimmed" {
  // Y and Z see nothing but the gray part of this surface, so b* is 0.
  measure =
    Colorimeter(Observer([even<F64>([0, 0, 1]), even<F64>([0.1, 0.7, 0]), even<F64>([1, 0.1, 0])]))
  for percentage in 1..100 {
    expect measure.lab(paint<F64>([0.005, 0.005, 0.006]), warm<F64>().scaled(F64(percentage) / 100))
        .hue()
      < 1e-12
  }
}
