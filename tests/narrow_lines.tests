// Colors under laser lines, which can be as narrow as floats allow.

import spectra { Bins, Curve, Formula, Fraction, Lab, Light, Observer, Sample }
import /src/fixtures { even, flat, meter, paint, to_places }

// Returns the flat light, plus a line that has some energy between two wavelengths.
fn laser<N: Sample>(low: F64, high: F64, energy: F64) -> Light<N> {
  line = Curve<N>.from_floats(Curve(Bins([400, low, high, 700]), [0, energy, 0]))
  flat<N>().plus(Light.from_energies(line.bins, line.values))
}

fn green_laser<N: Sample>(width: F64) -> Light<N> { laser<N>(532, 532 + width, 300) }

fn check_deep_reds<N: Sample>(light: Light<N>) {
  (measure, standard, trial) = (meter<N>(), paint<N>([0, 0, 0.8]), paint<N>([1e-20, 0, 0.8]))
  for surface in [standard, trial] {
    expect measure.xyz(surface, light).y.to_float().map(y => y.round_to(8)) == 5.16129032
    expect to_places(measure.lab(surface, light), 6) == (27.189425, 76.792276, 46.878318)
  }

  expect measure.drifts(standard, trial, flat<N>(), [light], Formula.cie76(), 0.000001).is_empty()
}

test "a narrow line doesn't part two paints that differ by next to nothing" {
  width = each(1e-12, 1e-10, 1e-9, 0.001)
  check_deep_reds(green_laser<Fraction>(width))
  check_deep_reds(green_laser<F64>(width))
}

fn check_oranges<N: Sample>(light: Light<N>) {
  (orange, amber) = (paint<N>([0.1, 0.3, 0.8]), paint<N>([0.1, 0.5, 0.8]))
  expect to_places(meter<N>().lab(orange, light), 6) == (63.819907, 15.781185, 29.694)
  difference = meter<N>().observer.difference(orange, amber, light)
  expect difference.to_float().map(share => share.round_to(8)) == 0.18064516
}

test "dimming a narrow line changes no color or difference" {
  check_oranges(green_laser<Fraction>(1e-12))
  check_oranges(green_laser<F64>(1e-12).scaled(each(1.0, 1e-300)))
}

test "a narrow line counts in full where a channel is negative, however faint it is" {
  (eye, light) = (Observer([even<F64>([1, -0.5, 0])]), green_laser<F64>(1e-12))
  (orange, amber) = (paint<F64>([0.1, 0.3, 0.8]), paint<F64>([0.1, 0.5, 0.8]))
  expect eye.difference(orange, amber, light.scaled(each(1.0, 1e-300))).round_to(8) == 0.13333333
}

// A line is inside one of the meter's three bands, and is 2^doublings floats wide.
type Band = Int where 0 <= it < 3
type Doublings = Int where 0 <= it <= 40
data Line { band: Band, place: u8, doublings: Doublings, energy: u16 }

fn Line.light<N: Sample>(self) -> Light<N> {
  low = 401 + 100 * F64(@band) + F64(@place) / 10
  laser<N>(low, low + (low.nextafter(700) - low).ldexp(@doublings), F64(@energy))
}

// Returns each channel's mean of a value for each band. It goes by energies, and needs no width.
fn Line.means(self, values: [F64]) -> List<F64> {
  energies = List.filled_by(3, band => if band == @band { 100 + F64(@energy) } else { 100.0 })
  meter<F64>().observer.channels.map(channel => {
    weights = List.filled_by(3, band => channel.values[band] * energies[band])
    List.filled_by(3, band => weights[band] * values[band]).sum() / weights.sum()
  })
}

fn Line.color(self, values: [F64]) -> Lab {
  f = @means(values)
    .map(t => if t > 216.0 / 24389 { t.cbrt() } else { (24389.0 / 27 * t + 16) / 116 })
  Lab(116 * f[1] - 16, 500 * (f[0] - f[1]), 200 * (f[1] - f[2]))
}

fn Line.check<N: Sample>(self, light: Light<N>, first: [F64], second: [F64]) {
  (measure, standard, trial) = (meter<N>(), paint<N>(first), paint<N>(second))
  formula = Formula.cie76()
  expect measure.lab(standard, light).delta_e(@color(first), formula) < 1e-11
  expect measure.xyz(trial, light).y.to_float() is some(y)
    and y.is_near(100 * @means(second)[1], 1e-14 * y)

  gaps = @means(List.filled_by(3, band => first[band] - second[band])).map(gap => gap.abs())
  expect measure.observer.difference(standard, trial, light).to_float() is some(difference)
    and gaps.max() is some(widest)
    and difference.is_near(widest, 1e-14)

  apart = @color(first).delta_e(@color(second), formula)
  matched = measure.lab(standard, flat<N>()).delta_e(measure.lab(trial, flat<N>()), formula)
  for (tolerance, count) in [(apart - 1e-10, 1), (apart + 1e-10, 0)] {
    if tolerance < matched { continue }
    expect measure.drifts(standard, trial, flat<N>(), [light], formula, tolerance).size == count
  }
}

table Shade | share: F64 {
  black     | 0.0
  faint     | 1e-300
  dark      | 0.005
  middle    | 0.3
  pale      | 0.8
}

test "colors and drifts follow a line's energy, however narrow or faint it is" (
  line: Line,
  standard: [Shade; 3],
  trial: [Shade; 3],
) {
  (first, second) = (standard.map(shade => shade.share), trial.map(shade => shade.share))
  line.check(line.light<Fraction>(), first, second)
  for scale in [1.0, 1e-300, 1e280] { line.check(line.light<F64>().scaled(scale), first, second) }
}
