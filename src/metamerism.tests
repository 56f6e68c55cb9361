import ./bins { Bins }
import ./fixtures { flat, lamp, meter, near_metamer, paint, warm }
import ./sketches { Sketch }

fn tube<N: Sample>() -> Light<N> { lamp<N>([1, 1, 5, 1, 1, 1]) }
fn others<N: Sample>() -> List<Light<N>> { [warm<N>(), tube<N>(), lamp<N>([1, 1, 2, 1, 1, 1])] }

fn dark_gray<N: Sample>() -> Surface<N> { paint<N>([0.04]) }
fn metamer<N: Sample>() -> Surface<N> { paint<N>([0.04, 0.04, 0.03, 0.05, 0.05, 0.03]) }

fn gray_drifts<N: Sample>(
  lights: [Light<N>],
  formula: Formula,
  tolerance: F64,
) -> List<(Int, F64)> {
  meter<N>()
    .drifts(dark_gray<N>(), metamer<N>(), flat<N>(), lights, formula, tolerance)
    .map(drift => (drift.light, drift.delta_e.round_to(4)))
}

test "ΔE parts a dark pair that an observer's difference passes" {
  (formula, expected) = each(
    (Formula.ciede2000(), List<(Int, F64)>() + [(1, 4.0795), (2, 2.3704)]),
    (Formula.cie76(), List<(Int, F64)>() + [(1, 3.9567)]),
  )
  expect gray_drifts(others<F64>(), formula, 2.2) == expected
  expect gray_drifts(others<F64>().map(light => light.scaled(5e-324)), formula, 2.2) == expected
  expect gray_drifts(others<Fraction>(), formula, 2.2) == expected
  expect meter<F64>().observer
    .drifts(dark_gray<F64>(), metamer<F64>(), flat<F64>(), others<F64>(), 0.01)
    .is_empty()
}

test "a ΔE of exactly the tolerance is a match" {
  (measure, standard, trial, light) = (meter<F64>(), dark_gray<F64>(), metamer<F64>(), tube<F64>())
  formula = Formula.ciede2000()
  tie = measure.lab(standard, light).delta_e(measure.lab(trial, light), formula)
  expect measure.drifts(standard, trial, light, [light], formula, tie).is_empty()
  expect measure.drifts(standard, trial, light, [], formula, tie.nextafter(0)) fails :no_match
  expect gray_drifts([light, light], formula, tie.nextafter(0)) == [(0, 4.0795), (1, 4.0795)]
  expect gray_drifts([warm<Fraction>()], formula, 0).is_empty()
}

test "drifts are refused for a bad tolerance, or a pair that doesn't match" {
  (measure, standard, trial) = (meter<F64>(), dark_gray<F64>(), near_metamer<F64>())
  formula = Formula.ciede2000()
  expect measure.drifts(standard, trial, flat<F64>(), others<F64>(), formula, 0.4) fails :no_match
  expect gray_drifts<F64>([], formula, each(-0.1, F64.nan(), F64.infinity())) fails :bad_amount

  // What the pair is off by under the first light isn't taken out.
  drifts = measure.drifts(standard, trial, flat<F64>(), [tube<F64>()], formula, 0.5)
  expect drifts.map(drift => drift.delta_e.round_to(4)) == [4.0014]
}

test "drifts say which light missed which channel" {
  (red, formula) = (lamp<F64>([0, 0, 1]), Formula.ciede2000())
  expect gray_drifts([warm<F64>(), red], formula, 2.2) fails problem
    and problem == :unlit(:z, :listed(1))
    and "{problem}" == "light 1 doesn't reach the Z channel"
  expect meter<F64>().drifts(dark_gray<F64>(), metamer<F64>(), red, [], formula, 2.2) fails problem
    and "{problem}" == "the light that the pair was said to match under doesn't reach the Z channel"
}

test "drifts extend no curve unless they're told how" {
  (measure, formula, short) = (meter<F64>(), Formula.cie76(), Curve.flat(Range(400, 600), 0.04))
  (gray, light) = (dark_gray<F64>(), flat<F64>())
  expect measure.drifts(Surface(short), gray, light, [], formula, 1) fails :uncovered(_, _)
  expect measure.drifts(gray, Surface(short), light, [], formula, 1) fails :uncovered(_, _)
  expect measure.drifts(gray, gray, Light(short), [], formula, 1) fails :uncovered(_, _)
  expect measure.drifts(gray, gray, light, [Light(short)], formula, 1) fails :uncovered(_, _)
  expect measure.drifts(gray, Surface(short), light, [], formula, 1, :zero) fails :no_match
  expect measure.drifts(gray, Surface(short), light, [Light(short)], formula, 0, :nearest)
    .is_empty()
}

// The sketches are a few nanometers wide, so this observer's channels overlap among them.
fn narrow_meter<N: Sample>() -> Colorimeter<N> {
  bins = Bins([400, 400.7, 401.5, 405])
  Colorimeter(Observer(meter<N>().observer.channels.map(channel => Curve(bins, channel.values))))
}

// Returns a light that reaches every channel of that observer, however it's extended.
fn Sketch.bright<N: Sample>(self) -> Light<N> {
  Light(@curve<N>()).plus(Light(Curve<N>.from_floats(Curve.flat(Range(400, 400.5), 0.01))), :zero)
}

test "every light that parts a pair is listed with its own ΔE and offset, and no other" (
  a: Sketch,
  b: Sketch,
  sources: [Sketch; 4],
  extension: Extension,
) {
  (measure, standard, trial) =
    (narrow_meter<F64>(), Surface(a.curve<F64>()), Surface(b.curve<F64>()))
  (lights, formula) =
    (sources.map(source => source.bright<F64>()), each(Formula.cie76(), Formula.ciede2000(2)))
  all = List.filled_by(lights.size, i => {
    (wanted, got) =
      (measure.lab(standard, lights[i], extension), measure.lab(trial, lights[i], extension))
    ColorDrift { light: i, delta_e: wanted.delta_e(got, formula), offset: got.offset_from(wanted) }
  })

  expect measure.drifts(standard, trial, lights[0], lights, formula, all[0].delta_e, extension)
    == all.filter(drift => drift.delta_e > all[0].delta_e)
}

fn gray_index<N: Sample>(
  trial: Surface<N>,
  reference_light: Light<N>,
  test_light: Light<N>,
) -> F64 {
  meter<N>()
    .metamerism_index(dark_gray<N>(), trial, reference_light, test_light, Formula.ciede2000())
}

test "the metamerism index takes out what a pair is off by under the reference light" {
  (measure, trial) = (meter<F64>(), near_metamer<F64>())
  apart = [flat<F64>(), tube<F64>()].map(light => {
    measure.lab(dark_gray<F64>(), light).delta_e(measure.lab(trial, light), Formula.ciede2000())
  })

  expect apart.map(delta_e => delta_e.round_to(4)) == [0.4699, 4.0014]
  expect gray_index(trial, flat<F64>(), tube<F64>()).round_to(4) == 4.0795
  expect gray_index(trial, flat<F64>(), flat<F64>()) == 0
  expect gray_index(near_metamer<Fraction>(), flat<Fraction>(), tube<Fraction>()).round_to(4)
    == 4.0795
  expect gray_index(near_metamer<Fraction>(), flat<Fraction>(), flat<Fraction>()) == 0
}

test "the index is the same however dark the trial, and however faint or bright either light" {
  trial = paint<F64>([4.0, 4.0, 3.0, 5.0, 5.0, 3.0].map(value => value * 5e-324))
  (reference_scale, test_scale) = (each(5e-324, 1.0, 1e305), each(5e-324, 1.0, 1e305))
  expect gray_index(
    each(trial, metamer<F64>()),
    flat<F64>().scaled(reference_scale),
    tube<F64>().scaled(test_scale),
  ).round_to(4) == 4.0795
}

test "the index is refused if the trial has no X, Y or Z to correct" {
  expect gray_index(paint<F64>([0]), flat<F64>(), tube<F64>()) fails :black_trial(:x)
  expect gray_index(paint<F64>([0, 0, 1]), flat<F64>(), tube<F64>()) fails problem
    and "{problem}" == "the trial's Z is zero under the reference light, so it can't be corrected"

  // A black standard needs no division, and nor does a trial that's black under the test light.
  expect meter<F64>()
      .metamerism_index(paint<F64>([0]), metamer<F64>(), flat<F64>(), tube<F64>(), Formula.cie76())
    == 0
  expect gray_index(paint<F64>([0, 1]), flat<F64>(), lamp<F64>([1, 0])) > 0
}

test "the index says which light missed a channel, and needs curves that cover the observer" {
  (trial, red, short) = (metamer<F64>(), lamp<F64>([0, 0, 1]), Curve.flat(Range(400, 600), 0.5))
  expect gray_index(trial, red, flat<F64>()) fails problem
    and "{problem}" == "the reference light doesn't reach the Z channel"
  expect gray_index(trial, flat<F64>(), red) fails problem
    and "{problem}" == "the test light doesn't reach the Z channel"
  expect gray_index(Surface(short), flat<F64>(), flat<F64>()) fails :uncovered(_, _)
  expect gray_index(trial, Light(short), flat<F64>()) fails :uncovered(_, _)
  expect gray_index(trial, flat<F64>(), Light(short)) fails :uncovered(_, _)
}

test "an index whose correction is too large for a float is refused" {
  expect gray_index(paint<F64>([0, 1]), lamp<F64>([1, 5e-324]), flat<F64>()) fails :overflow
}

test "the index is what a user would work out from XYZ" (
  a: Sketch,
  b: Sketch,
  sources: [Sketch; 2],
  extension: Extension,
) {
  (measure, standard, trial) =
    (narrow_meter<F64>(), Surface(a.curve<F64>()), Surface(b.curve<F64>()))
  (shop, home) = (sources[0].bright<F64>(), sources[1].bright<F64>())
  formula = each(Formula.cie76(), Formula.ciede2000(2))
  (wanted, got) = (measure.xyz(standard, shop, extension), measure.xyz(trial, shop, extension))
  if [got.x, got.y, got.z].any(response => response == 0) {
    expect measure.metamerism_index(
      standard, trial, shop, home, formula, extension,
    ) fails :black_trial(_)
    return
  }

  (seen, white) = (measure.xyz(trial, home, extension), measure.white_point(home, extension))
  corrected = Lab.from_shares(
    seen.x * wanted.x / got.x / white.x,
    seen.y * wanted.y / got.y / white.y,
    seen.z * wanted.z / got.z / white.z,
  )

  expect measure.metamerism_index(standard, trial, shop, home, formula, extension)
    .is_near(measure.lab(standard, home, extension).delta_e(corrected, formula), 1e-9)
}

test "a paint that's only gray under one light has no hue there, however the light is dimmed" {
  (measure, orange) = (meter<F64>(), Lab(50, 30, 50))
  (surface, source) = each(
    (metamer<F64>(), flat<F64>()),
    (paint<F64>([0.25, 0.25, 0.25, 0.25, 0.25, 0]), lamp<F64>([1, 13, 7, 3, 2, 0])),
  )
  for percentage in 1..100 {
    color = measure.lab(surface, source.scaled(F64(percentage) / 100))
    expect color.hue() == 0 and orange.offset_from(color).hue == 0
  }
}

test "a trial that's corrected to a gray has no hue" {
  standard = Surface(Curve(Bins([400.4, 400.9, 401]), [0.25, 0]))
  trial = Surface(Curve.flat(Range(400, 405), 0.01))
  shop = Light(Curve(Bins([400, 400.5, 400.6, 400.8, 400.9]), [0.01, 0, 0.13, 0]))
  home = Light(Curve(Bins([400, 400.2, 400.5]), [0.01, 0.22]))
  (measure, formula) = (narrow_meter<F64>(), Formula.ciede2000(2))
  expected =
    measure.lab(standard, home, :nearest).delta_e(Lab.from_shares(0.25, 0.25, 0.25), formula)
  for percentage in 1..=100 {
    dimmed = shop.scaled(F64(percentage) / 100)
    expect measure.metamerism_index(standard, trial, dimmed, home, formula, :nearest)
      .is_near(expected, 1e-12)
  }
}
