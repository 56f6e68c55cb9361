// Times colors of floats under a spectrometer's lamps, for paints that some channel can't see.

import spectra { Bins, Colorimeter, Curve, Filter, Formula, Light, Observer, Surface }
import ./spectrometer { Miss, check_in_time, pixels }

fn even(values: [F64]) -> Curve { Curve(Bins.even(400, 700, values.size), copy values) }

fn main() {
  meter = Colorimeter(Observer([even([0.2, 0.4, 0.4]), even([0.1, 0.7, 0.2]), even([1, 0.1, 0])]))
  bins = pixels()
  lamps = List.filled_by(2000, k => {
    Light.from_energies(bins, List.filled_by(4096, i => F64(100 + (i + k) % 17)))
  })

  check_zeros_are_cheap(meter, lamps[0])

  (standard, trial) = (Surface(even([0, 0, 0.8])), Surface(even([0, 0, 0.81])))
  formula = Formula.ciede2000()
  check_in_time("CIELAB and ΔE", "47.4700 70.7821 81.8449 0.2769", () => {
    color = meter.lab(standard, lamps[0])
    delta_e = color.delta_e(meter.lab(trial, lamps[0]), formula)
    [color.lightness, color.a, color.b, delta_e].map(number => number.to_fixed(4)).join(" ")
  })

  check_in_time(
    "drifts",
    "[]",
    () => "{meter.drifts(standard, trial, lamps[0], lamps, formula, 1)}",
  )
}

// Returns a curve that has `low` in each of the meter's three bands whose bit is 0.
fn pattern(bits: Int, low: F64) -> Curve {
  even(List.filled_by(3, band => if ((bits >> band) & 1) == 0 { low } else { 0.8 }))
}

// Wherever a paint or a light has zeros, it costs about what it would with 1e-30 in their place.
fn check_zeros_are_cheap(meter: Colorimeter, lamp: Light) {
  for paint in 0..8 {
    for filter in 0..8 {
      times = [0, 1e-30].map(low => {
        light = lamp.through(Filter(pattern(filter, low)), :zero)
        best_time(meter, Surface(pattern(paint, low)), light)
      })

      if times[0] > times[1] * 4 {
        Console.print("paint {paint}, filter {filter}: {times[0]} against {times[1]}")
        fail Miss.too_slow
      }
    }
  }
}

// The best of several tries is little affected by whatever else the machine is doing.
fn best_time(meter: Colorimeter, surface: Surface, light: Light) -> Duration {
  times = List.filled_by(10, _ => {
    start = Clock.monotonic()
    _ = meter.xyz(surface, light) catch :unlit(_, _) {}
    _ = meter.lab(surface, light) catch :unlit(_, _) {}
    _ = meter.observer.difference(surface, surface, light)
    Clock.monotonic() - start
  })

  times.min() else panic("there were some tries")
}
