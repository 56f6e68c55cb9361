// Times exact answers under a spectrometer's lamp, once a response has gone into the lamp or into a
// paint. Such a response has some 30,000 digits.

import spectra { Bins, Colorimeter, Curve, Fraction, Lab, Light, Observer, Surface }
import ./spectrometer { check_in_time, pixels }

fn to_six_places(number: Fraction) -> Text {
  (number.to_float() else panic("it's of an ordinary size")).to_fixed(6)
}

fn describe(color: Lab) -> Text { "{color.lightness.to_fixed(6)} {color.a} {color.b}" }

fn main() {
  lamp = Light.from_energies(pixels(), List.filled_by(4096, i => Fraction(100 + i % 17)))
  cone = Curve(Bins.even(380, 780, 4000), List.filled_by(4000, i => Fraction(i, 4000)))
  eye = Observer([cone, cone, cone])
  meter = Colorimeter(eye)
  paint = Surface(Curve(Bins.even(380, 780, 2), [Fraction(1, 4), Fraction(1, 2)]))

  unit = lamp.scaled(Fraction(100).div(eye.response(lamp)[1]))
  check_in_time("energy", "210.424951", () => to_six_places(unit.energy()))
  check_in_time("response", "[100, 100, 100]", () => "{eye.response(unit)}")
  check_in_time("paint's CIELAB", "72.207620 0 0", () => describe(meter.lab(paint, unit)))
  energy = unit.energy()
  for count in [80, 4000] {
    bins = Bins.even(unit.range().low, unit.range().high, count)
    check_in_time(
      "energy on {count} bins",
      "true",
      () => "{unit.rebinned(bins).energy() == energy}",
    )
  }

  check_in_time("paint's Y", "43.968772", () => to_six_places(meter.xyz(paint, lamp).y))
  gray = Surface(Curve.flat(eye.range(), meter.xyz(paint, lamp).y.div(Fraction(100))))
  for light in [lamp, unit] {
    check_in_time("gray's CIELAB", "72.207620 0 0", () => describe(meter.lab(gray, light)))
  }
}
