// Colors under laser lines, which can be as narrow as floats allow.

import spectra { Bins, Curve, Formula, Fraction, Lab, Light, Sample }
import /src/paint_lab { flat, meter, paint }

// Returns the flat light, plus a line that has some energy between two wavelengths.
fn laser<N: Sample>(low: F64, high: F64, energy: F64) -> Light<N> {
  line = Curve<N>.from_floats(Curve(Bins([400, low, high, 700]), [0, energy, 0]))
  flat<N>().plus(Light.from_energies(line.bins, line.values))
}

fn green_laser<N: Sample>(width: F64) -> Light<N> { laser<N>(532, 532 + width, 300) }

fn to_six_places(color: Lab) -> (F64, F64, F64) {
  (color.lightness.round_to(6), color.a.round_to(6), color.b.round_to(6))
}

fn check_deep_reds<N: Sample>(light: Light<N>) {
  (measure, standard, trial) = (meter<N>(), paint<N>([0, 0, 0.8]), paint<N>([1e-20, 0, 0.8]))
  for surface in [standard, trial] {
    expect measure.xyz(surface, light).y.to_float().map(y => y.round_to(8)) == 5.16129032
    expect to_six_places(measure.lab(surface, light)) == (27.189425, 76.792276, 46.878318)
  }

  expect measure.drifts(standard, trial, flat<N>(), [light], Formula.cie76(), 0.000001).is_empty()
}

test "a narrow line doesn't part two paints that differ by next to nothing" {
  width = each(1e-12, 1e-10, 1e-9, 0.001)
  check_deep_reds(green_laser<Fraction>(width))
  check_deep_reds(green_laser<F64>(width))
}

fn check_oranges<N: Sample>(light: Light<N>) {
  (orange, amber) = (paint<N>([0.1, 0.3, 0.8]), paint<N>([0.1, 0.5, 0.8]))
  expect to_six_places(meter<N>().lab(orange, light)) == (63.819907, 15.781185, 29.694)
  difference = meter<N>().observer.difference(orange, amber, light)
  expect difference.to_float().map(share => share.round_to(8)) == 0.18064516
}

test "dimming a narrow line changes no color or difference" {
  check_oranges(green_laser<Fraction>(1e-12))
  check_oranges(green_laser<F64>(1e-12).scaled(each(1.0, 1e-300)))
}
