// Times colors of floats under a spectrometer's lamps, for paints that some channel can't see.

import spectra { Bins, Colorimeter, Curve, Formula, Light, Observer, Surface }
import ./spectrometer { check_in_time, pixels }

fn even(values: [F64]) -> Curve { Curve(Bins.even(400, 700, values.size), copy values) }

fn main() {
  meter = Colorimeter(Observer([even([0.2, 0.4, 0.4]), even([0.1, 0.7, 0.2]), even([1, 0.1, 0])]))
  bins = pixels()
  lamps = List.filled_by(2000, k => {
    Light.from_energies(bins, List.filled_by(4096, i => F64(100 + (i + k) % 17)))
  })

  (standard, trial) = (Surface(even([0, 0, 0.8])), Surface(even([0, 0, 0.81])))
  formula = Formula.ciede2000()
  check_in_time("CIELAB and ΔE", "47.4700 70.7821 81.8449 0.2769", () => {
    color = meter.lab(standard, lamps[0])
    delta_e = color.delta_e(meter.lab(trial, lamps[0]), formula)
    [color.lightness, color.a, color.b, delta_e].map(number => number.to_fixed(4)).join(" ")
  })

  check_in_time(
    "drifts",
    "[]",
    () => "{meter.drifts(standard, trial, lamps[0], lamps, formula, 1)}",
  )
}
