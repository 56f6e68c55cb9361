// Colors under lights of floats that have very many bins.

import spectra { Bins, Curve, Formula, Light }
import /src/fixtures { flat, lamp, meter, near_metamer, paint }

test "a paint that matches a gray has no hue on any number of bins, and a faint tint keeps its own" {
  count = each(1, 3000, 30_000, 200_000)
  bins = Bins.even(400, 700, count)
  for level in [1.0, 3.0, 10.0] {
    light = Light(Curve(bins, List.filled(count, level)))
    color = meter<F64>().lab(near_metamer<F64>(), light)
    expect (color.lightness.round_to(6), color.a, color.b, color.hue()) == (24.321909, 0, 0, 0)

    tint = meter<F64>().lab(paint<F64>([0.042, 0.042, 0.042000001]), light)
    expect (tint.chroma().round_to(8), tint.hue().round()) == (3.0e-7, 22)
  }
}

type Thousands = Int where 1 <= it <= 30

// In each of the meter's three bands the light is level, and the paint is as far above its gray in
// one half as it's below it in the other, so the two match.
data Ripple { brightness: u8, swing: u8 }

test "cutting a light finely, joining it again or dimming it changes no color beyond rounding" (
  ripples: [Ripple; 3],
  gray: u8,
  thousands: Thousands,
) {
  level = (F64(gray) + 1) / 520
  matching = paint<F64>(ripples.flat_map(ripple => {
    swing = level * F64(ripple.swing) / 255
    [level + swing, level - swing].list()
  }))

  (measure, orange) = (meter<F64>(), paint<F64>([0.1, 0.3, 0.8]))
  whole = lamp<F64>(ripples.map(ripple => F64(ripple.brightness) + 0.1))
  (color, difference) =
    (measure.lab(orange, whole), measure.observer.difference(orange, matching, whole))
  count = 3000 * thousands
  cut = whole.rebinned(Bins(List.filled_by(count + 1, i => 400 + F64(300 * i) / F64(count))))
  joined = cut.rebinned(whole.density.bins)
  for light in [cut, cut.scaled(0.3), joined] {
    expect measure.lab(matching, light).chroma() == 0
    expect measure.lab(orange, light).delta_e(color, Formula.cie76()) < 1e-12
    expect measure.observer.difference(orange, matching, light).is_near(difference, 1e-14)
  }

  expect cut.energy().is_near(whole.energy(), 1e-14 * whole.energy())
  for i, value in whole.density.values {
    expect joined.density.values[i].is_near(value, 1e-14 * value)
  }
}

test "cutting a light changes no color, even if a piece's energy is too small for a float" (
  brightnesses: [u8; 3],
) {
  whole = lamp<F64>(brightnesses.map(value => F64(value) + 1)).scaled(each(1e-312, 5e-324))
  (cut, orange) = (whole.rebinned(Bins.even(400, 700, 900)), paint<F64>([0.1, 0.3, 0.8]))
  expect meter<F64>().lab(orange, cut).delta_e(meter<F64>().lab(orange, whole), Formula.cie76())
    < 1e-12
}

test "a flat light stays flat on bins that straddle its own, however faint it is" (doublings: u8) {
  level = (3.0).ldexp(Int(doublings) - 1074)
  light = lamp<F64>(List.filled(30, level)).rebinned(Bins.even(400, 700, 777))
  expect light.density.values.all(value => value.is_near(level, 1e-15 * level))
}
