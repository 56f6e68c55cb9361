fn either_formula() -> Formula { each(Formula.cie76(), Formula.ciede2000()) }

test "CIEDE2000 gives the published answers, on both sides of opposite hues" {
  for (first, second, expected) in [
    (Lab(50, 2.6772, -79.7751), Lab(50, 0, -82.7485), 2.0425),
    (Lab(50, 0, 0), Lab(50, -1, 2), 2.3669),
    (Lab(50, 2.49, -0.001), Lab(50, -2.49, 0.0009), 7.1792),
    (Lab(50, 2.49, -0.001), Lab(50, -2.49, 0.001), 7.1792),
    (Lab(50, 2.49, -0.001), Lab(50, -2.49, 0.0011), 7.2195),
    (Lab(50, -0.001, 2.49), Lab(50, 0.001, -2.49), 4.8045),
    (Lab(50, -0.001, 2.49), Lab(50, 0.0011, -2.49), 4.7461),
    (Lab(50, 2.5, 0), Lab(50, 0, -2.5), 4.3065),
    (Lab(50, 2.5, 0), Lab(73, 25, -18), 27.1492),
    (Lab(60.2574, -34.0099, 36.2677), Lab(60.4626, -34.1751, 39.4387), 1.2644),
    (Lab(22.7233, 20.0904, -46.694), Lab(23.0331, 14.973, -42.5619), 2.0373),
    (Lab(2.0776, 0.0795, -1.135), Lab(0.9033, -0.0636, -0.5514), 0.9082),
  ] {
    expect first.delta_e(second, Formula.ciede2000()).round_to(4) == expected
  }
}

test "the caller names the formula and its weights" {
  (standard, trial) = (Lab(50, 2.5, 0), Lab(73, 25, -18))
  expect standard.delta_e(trial, Formula.cie76()).round_to(4) == 36.868
  expect standard.delta_e(trial, Formula.ciede2000(k_l: 2)).round_to(4) == 21.0386
}

test "a weight has to be finite and above zero" {
  weight = each(0.0, -1.0, F64.nan(), F64.infinity())
  expect Formula.ciede2000(k_l: weight) fails :bad_weight
  expect Formula.ciede2000(k_c: weight) fails :bad_weight
  expect Formula.ciede2000(k_h: weight) fails :bad_weight
}

// A color in whole tenths, so that the model can tell exactly how two hues lie.
data GridColor { lightness: u8, a: i16, b: i16 }

fn GridColor.color(self) -> Lab { Lab(F64(@lightness) / 2, F64(@a) / 10, F64(@b) / 10) }

// CIEDE2000 as the paper has it, step by step.
fn textbook(one: GridColor, two: GridColor, k_l: F64, k_c: F64, k_h: F64) -> F64 {
  (p, q) = (one.color(), two.color())
  c_ab = ((p.a * p.a + p.b * p.b).sqrt() + (q.a * q.a + q.b * q.b).sqrt()) / 2
  g = 0.5 * (1 - (c_ab.powi(7) / (c_ab.powi(7) + (25.0).powi(7))).sqrt())
  (a1, a2) = ((1 + g) * p.a, (1 + g) * q.a)
  (c1, c2) = ((a1 * a1 + p.b * p.b).sqrt(), (a2 * a2 + q.b * q.b).sqrt())
  (h1, h2) = (p.b.atan2(a1).to_degrees().floor_mod(360), q.b.atan2(a2).to_degrees().floor_mod(360))

  var dh = h2 - h1, h = (h1 + h2) / 2
  is_in_line = Int(one.a) * two.b == Int(one.b) * two.a
  if dh.abs() > 180 and not is_in_line {
    is_mirrored = Int(one.a) * two.b == -Int(one.b) * two.a
    dh += if dh > 0 { -360 } else { 360 }
    h += if h1 + h2 < 360 and not is_mirrored { 180 } else { -180 }
  }

  (l, c) = ((p.lightness + q.lightness) / 2, (c1 + c2) / 2)
  t = 1
    - 0.17 * (h - 30).to_radians().cos()
    + 0.24 * (2 * h).to_radians().cos()
    + 0.32 * (3 * h + 6).to_radians().cos()
    - 0.2 * (4 * h - 63).to_radians().cos()
  theta = 30 * (-((h - 275) / 25).powi(2)).exp()
  r_t = -(2 * theta).to_radians().sin() * 2 * (c.powi(7) / (c.powi(7) + (25.0).powi(7))).sqrt()
  s_l = 1 + 0.015 * (l - 50).powi(2) / (20 + (l - 50).powi(2)).sqrt()
  x = (q.lightness - p.lightness) / (k_l * s_l)
  y = (c2 - c1) / (k_c * (1 + 0.045 * c))
  z = 2 * (c1 * c2).sqrt() * (dh / 2).to_radians().sin() / (k_h * (1 + 0.015 * c * t))
  (x * x + y * y + z * z + r_t * y * z).sqrt()
}

test "CIEDE2000 follows the paper, with any weights" (
  one: GridColor,
  two: GridColor,
  tenths: [u8; 3],
) {
  k = tenths.map(weight => (F64(weight) + 1) / 10)
  expect one.color()
    .delta_e(two.color(), Formula.ciede2000(k[0], k[1], k[2]))
    .is_near(textbook(one, two, k[0], k[1], k[2]), 1e-9)
}

test "hues that are opposite or mirrored follow the paper, however they round" {
  for a in -9..=9 {
    for b in -9..=9 {
      one = GridColor { lightness: 90, a: i16(37 * a), b: i16(41 * b) }
      for (along_a, along_b) in [(-1, -1), (-3, -3), (3, -3), (-3, 3), (3, 3)] {
        two = GridColor { lightness: 90, a: i16(along_a * one.a), b: i16(along_b * one.b) }
        expect one.color()
          .delta_e(two.color(), Formula.ciede2000())
          .is_near(textbook(one, two, 1, 1, 1), 1e-9)
      }
    }
  }
}

test "a hue just below 360 is only taken for 0 if it's within rounding" {
  distances = [1e-9, 1e-10, 1e-20, 0.0].map(
    b => Lab(50, 10, -b).delta_e(Lab(50, -20, 2 * b), Formula.ciede2000())
  )
  expect distances[1].is_near(distances[0], 1e-6) and distances[2].is_near(distances[3], 1e-6)
  expect not distances[1].is_near(distances[2], 1)
}

test "ΔE isn't negative, is zero for a color and itself, and is the same either way round" (
  first: Lab,
  drawn: Lab,
) {
  second = each(drawn, Lab(50, F64.max_value(), F64.max_value()))
  formula = either_formula()
  expect first.delta_e(first, formula) == 0
  distance = first.delta_e(second, formula) catch :overflow {
    expect [first, second].any(color => max(color.a.abs(), color.b.abs()) > 1e307)
    expect second.delta_e(first, formula) fails :overflow
    return
  }

  expect distance >= 0 and distance == second.delta_e(first, formula)
}

test "ΔE only overflows near the largest float" {
  (black, far) = (Lab(0, 0, 0), Lab(1e300, 0, 1e300))
  expect (black.delta_e(far, Formula.cie76()) / 1e300).is_near((2.0).sqrt(), 1e-14)
  expect black.delta_e(far, Formula.ciede2000()).is_near((2 / 0.015).hypot(2 / 0.045), 1e-11)
  expect black.delta_e(Lab(100, 0, 0), Formula.ciede2000(k_l: 1e-300)) == 100 / 1e-300
  expect black.delta_e(Lab(100, 0, 0), Formula.ciede2000(k_l: 1e-307)) fails :overflow
  expect Lab(0, 1e308, 0).delta_e(Lab(0, -1e308, 0), either_formula()) fails :overflow
}
