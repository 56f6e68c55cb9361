// Curves of any floats at all, and of many bins, as a caller could pass them.

import spectra {
  Bins, Colorimeter, Curve, Filter, Formula, Fraction, Lab, Light, Observer, Pigment, Range,
  Surface,
}
import /src/fixtures { as_share }

// Returns none if the floats don't have two wavelengths among them.
fn bins_from(floats: [F64]) -> Bins? {
  var edges = floats.filter(number => number.is_finite()).map(number => number.abs())
  edges.sort_by(edge => edge)
  edges.dedup()
  if edges.size < 2 { none } else { Bins(edges) }
}

data Wild { edges: List<F64>, values: List<F64> }

fn Wild.amounts(self) -> Curve {
  bins = bins_from(@edges) else Bins([0, F64.max_value()])
  values = @values.filter(value => value.is_finite()) + [1.0]
  Curve(bins, List.filled_by(bins.count(), i => values[i % values.size].abs()))
}

fn Wild.shares(self) -> Curve {
  amounts = @amounts()
  Curve(amounts.bins, amounts.values.map(value => as_share(value)))
}

fn recut(range: Range, cuts: [F64]) -> Bins {
  bins_from([range.low, range.high] + cuts.filter(cut => range.has(cut)))
    else panic("it has two ends")
}

test "fractions keep their energy on any bins at all" (wild: Wild, cuts: List<F64>) {
  light = Light(Curve<Fraction>.from_floats(wild.amounts()))
  expect light.rebinned(recut(light.range(), cuts)).energy() == light.energy()
}

test "floats keep their energy, or say that they overflowed" (wild: Wild, cuts: List<F64>) {
  light = Light(wild.amounts())
  exact = Curve<Fraction>.from_floats(light.density).area().to_float() else F64.infinity()
  (before, after) = (
    light.energy(),
    light.rebinned(recut(light.range(), cuts)).energy(),
  ) catch :overflow {
    expect exact > 1e308
      or light.range().high > 1e308
      or light.density.values.any(value => value > 1e308)
    return
  }

  // Near zero, floats are 5e-324 apart, and a density's rounding is multiplied by its width.
  expect after.is_near(before, 1e-13 * before + 1e-320 * (1 + light.range().high))
}

test "no curve makes a call panic, or fail for another reason than overflow" (
  a: Wild,
  b: Wild,
  cuts: List<F64>,
) {
  (light, filter, surface) = (Light(a.amounts()), Filter(b.shares()), Surface(a.shares()))
  pigment = Pigment(a.amounts(), b.amounts().over(light.range(), :nearest))
  _ = light.through(filter.stacked(filter.at_thickness(0.3)), :nearest).reflected_by(surface)
  _ = filter.rebinned(recut(filter.range(), cuts)) catch :overflow {}
  _ = Light.from_energies(light.density.bins, light.density.values) catch :overflow {}
  _ = (Pigment.blend([(pigment, 1), (pigment, 2)]).coat_on(surface, 0.7)) catch :overflow {}

  eye = Observer([b.amounts()])
  difference = eye.difference(surface, Surface(b.shares()), light, :zero) catch :overflow { return }
  expect 0 <= difference <= 1
}

test "no curve makes a colorimeter panic, or give a color beyond white" (
  eye: [Wild; 3],
  a: Wild,
  b: Wild,
) {
  meter = Colorimeter(Observer(eye.map(channel => channel.amounts())))
  (light, other) = (Light(a.amounts()), Light(b.amounts()))
  (standard, trial, formula) = (Surface(a.shares()), Surface(b.shares()), Formula.ciede2000())
  (xyz, color, drifts, index) = (
    meter.xyz(trial, light, :nearest),
    meter.lab(trial, light, :nearest),
    meter.drifts(trial, trial, light, [other], formula, 0, :nearest),
    meter.metamerism_index(standard, trial, light, light, formula, :nearest),
  ) catch problem {
    expect problem is :overflow | :unlit(_, _) | :black_trial(_)
    return
  }

  expect 0 <= xyz.y <= 100 + 1e-12
  expect color.lightness <= 100 + 1e-12 and 0 <= color.hue() < 360
  expect drifts.is_empty() and index == 0
}

// A whole number can be halved this often before a float has to round it.
const most_halvings = 1074

type Halvings = Int where 0 <= it <= 2 * most_halvings

// Dims three stripes of a spectrum. Each is halved as often in all, but splits that its own way
// between the eye and the light, so either can be strong where the other is weak.
data Dimming { halvings: Halvings, splits: [Halvings; 3] }

fn Dimming.in_eye(self, stripe: Int) -> Int {
  Int(@splits[stripe]).clamp(max(0, @halvings - most_halvings), min(@halvings, most_halvings))
}

fn Dimming.channel(self, bins: Bins, sensitivities: [F64]) -> Curve {
  Curve(bins, List.filled_by(3, i => sensitivities[i].ldexp(-@in_eye(i))))
}

fn Dimming.light(self, bins: Bins, densities: [F64]) -> Light {
  Light(Curve(bins, List.filled_by(3, i => densities[i].ldexp(@in_eye(i) - @halvings))))
}

// Narrow bins can make an area underflow, and wide ones can hide that its values did.
fn stripes_of_any_width() -> Bins { Bins.even(0, each(3e-300, 300.0, 3e300), 3) }

data PairStripe { sensitivity: i8, density: u8, first: u8, second: u8 }

test "a difference is the same however faint the light, or insensitive the eye" (
  stripes: [PairStripe; 3],
  dimming: Dimming,
) {
  bins = stripes_of_any_width()
  first = Surface(Curve(bins, stripes.map(stripe => F64(stripe.first) / 255)))
  second = Surface(Curve(bins, stripes.map(stripe => F64(stripe.second) / 255)))
  eye = Observer([dimming.channel(bins, stripes.map(stripe => F64(stripe.sensitivity)))])
  light = dimming.light(bins, stripes.map(stripe => F64(stripe.density)))

  var gap = 0, widest = 0
  for stripe in stripes {
    weight = Int(stripe.sensitivity) * stripe.density
    gap += weight * (Int(stripe.first) - stripe.second)
    widest += weight.abs() * 255
  }

  expected = if widest == 0 { 0.0 } else { F64(gap.abs()) / F64(widest) }
  expect eye.difference(first, second, light).is_near(expected, 1e-14)
}

data ColorStripe { sensitivities: [u8; 3], density: u8, reflectance: u8 }

test "a color is the same however faint the light, or insensitive the eye" (
  stripes: [ColorStripe; 3],
  drawn: Dimming,
) {
  bins = stripes_of_any_width()
  surface = Surface(Curve(bins, stripes.map(stripe => F64(stripe.reflectance) / 255)))

  var colors = List<Lab>(), luminances = List<F64>()
  for dimming in [Dimming { ..drawn, halvings: 0 }, drawn] {
    channels = List.filled_by(3, c => {
      dimming.channel(bins, stripes.map(stripe => F64(stripe.sensitivities[c]) + 1))
    })

    light = dimming.light(bins, stripes.map(stripe => F64(stripe.density) + 1))
    meter = Colorimeter(Observer(channels))
    colors.push(meter.lab(surface, light))
    luminances.push(meter.xyz(surface, light).y)
  }

  expect colors[0].delta_e(colors[1], Formula.cie76()) < 1e-11
  expect luminances[0].is_near(luminances[1], 1e-12)
}

test "curves of a hundred thousand bins line up" {
  light = Light(Curve(Bins.even(380, 780, 100_000), List.filled_by(100_000, i => F64(i % 2))))
  rebinned = light.rebinned(Bins.even(380, 780, 77_777))
  eye = Observer([Curve(Bins.even(380, 780, 99_999), List.filled(99_999, 0.5))])
  expect rebinned.energy().is_near(200, 1e-7)
  expect eye.response(rebinned)[0].is_near(100, 1e-7)
}

// The pixels all differ in width, so the exact response has thousands of digits.
test "a spectrometer's counts give an exact response in good time" {
  pixels = 4096
  bins = Bins(List.filled_by(pixels + 1, i => 379.123 + 0.11 * F64(i) - F64(i * i) / 700_000))
  counts = Curve(bins, List.filled_by(pixels, i => F64(100 + i % 17)))
  cone = Curve(Bins.even(380, 780, 4000), List.filled_by(4000, i => F64(i) / 4000))
  rounded = Observer([cone]).response(Light.from_energies(bins, counts.values))[0]
  exact = Observer([Curve<Fraction>.from_floats(cone)])
    .response(Light.from_energies(bins, Curve<Fraction>.from_floats(counts).values))[0]
  expect (try exact.to_float()).is_near(rounded, 1e-11 * rounded)
}
