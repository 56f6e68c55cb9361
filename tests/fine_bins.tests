// Colors under lights of floats that have very many bins.

import spectra { Bins, Curve, Formula, Light }
import /src/paint_lab { flat, lamp, meter, paint }

test "a paint that matches a gray has no hue on any number of bins, and a faint tint keeps its own" {
  count = each(1, 3000, 30_000, 200_000)
  bins = Bins.even(400, 700, count)
  for level in [1.0, 3.0, 10.0] {
    light = Light(Curve(bins, List.filled(count, level)))
    color = meter<F64>().lab(paint<F64>([0.042, 0.042, 0.0315, 0.0525, 0.0525, 0.0315]), light)
    expect (color.lightness.round_to(6), color.a, color.b, color.hue()) == (24.321909, 0, 0, 0)

    tint = meter<F64>().lab(paint<F64>([0.042, 0.042, 0.042000001]), light)
    expect (tint.chroma().round_to(8), tint.hue().round()) == (3.0e-7, 22)
  }
}
