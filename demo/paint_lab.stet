import spectra { Bins, Colorimeter, Curve, Formula, Lab, Light, Observer, Surface }

fn even(values: [F64]) -> Curve { Curve(Bins.even(400, 700, values.size), copy values) }

fn main() {
  // Stand-ins for the X, Y and Z curves of a standard observer.
  meter = Colorimeter(Observer([even([0.2, 0.4, 0.4]), even([0.1, 0.7, 0.2]), even([1, 0.1, 0])]))
  (shop, warm) = (Light(even([1])), Light(even([1, 2, 4])))
  tube = Light(even([1, 1, 5, 1, 1, 1]))

  orange = Surface(even([0.1, 0.3, 0.8]))
  Console.print("Y {meter.xyz(orange, warm).y.to_fixed(2)} of {meter.white_point(warm).y}")
  color = meter.lab(orange, warm)
  Console.print("L* {color.lightness.to_fixed(2)}, hue {color.hue().to_fixed(2)}")
  reading = Lab(74, 31, 54)
  Console.print("ΔE76 {color.delta_e(reading, Formula.cie76()).to_fixed(2)}")
  Console.print("ΔH* {reading.offset_from(color).hue.to_fixed(2)}")

  (standard, formula) = (Surface(even([0.04])), Formula.ciede2000())
  trial = Surface(even([0.042, 0.042, 0.0315, 0.0525, 0.0525, 0.0315]))
  Console.print("difference {meter.observer.difference(standard, trial, tube).to_fixed(4)}")
  for drift in meter.drifts(standard, trial, shop, [warm, tube], formula, 2.2) {
    (delta_e, redder) = (drift.delta_e.to_fixed(2), drift.offset.a.to_fixed(2))
    Console.print("light {drift.light}: ΔE {delta_e}, Δa* {redder}")
  }

  Console.print("index {meter.metamerism_index(standard, trial, shop, tube, formula).to_fixed(2)}")
}
