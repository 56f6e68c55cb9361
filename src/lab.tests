fn bad_number() -> F64 { each(F64.nan(), F64.infinity(), -F64.infinity()) }

test "a color is refused if a number isn't finite, or L* is negative" {
  expect Lab(bad_number(), 0, 0) fails :bad_color
  expect Lab(50, bad_number(), 0) fails :bad_color
  expect Lab(50, 0, bad_number()) fails :bad_color
  expect Lab(-5e-324, 0, 0) fails :bad_color
  expect Lab(each(0.0, -0.0, 120.0), -300, 300) succeeds
}

test "a color gives its chroma, and its hue from 0 to below 360" {
  expect Lab(50, -3, 4).chroma() == 5
  for i, (a, b) in [(2, 0), (2, 2), (0, 2), (-2, 2), (-2, 0), (-2, -2), (0, -2), (2, -2)] {
    expect Lab(50, F64(a), F64(b)).hue().is_near(45 * F64(i), 1e-12)
  }

  expect Lab(50, -2, -0.0).hue() == 180
  expect Lab(50, 2, each(-0.0, -1e-20)).hue().bits() == 0
  expect Lab(50, each(0.0, -0.0), each(0.0, -0.0)).hue().bits() == 0
}

test "an offset is the trial less the standard" {
  offset = Lab(73, 25, -18).offset_from(Lab(50, 2.5, 0))
  expect (offset.lightness, offset.a, offset.b) == (23, 22.5, -18)
  expect (offset.chroma.round_to(4), offset.hue.round_to(4)) == (28.3058, -5.3879)
}

test "opposite hues have a positive ΔH*, whichever is the standard" {
  (first, second, distance) = each(
    (Lab(50, 3, 4), Lab(50, -3, -4), 10.0),
    (Lab(50, 0.1, 0.7), Lab(50, -0.3, -2.1), 6.0.sqrt()),  // Only the decimals are opposite.
    (Lab(50, 1.0 / 3, 0), Lab(50, -3, 0), 2.0),
    // Only the floats are.
    (Lab(50, 1.0 / 3, 0.25), Lab(50, -8.0 / 3, -2), 2 * (25.0 / 18).sqrt()),
  )
  expect first.offset_from(second).hue.is_near(distance, 1e-12)
  expect second.offset_from(first).hue.is_near(distance, 1e-12)
}

test "hues that are all but opposite go the shorter way, at any scale" {
  scale = (1.0).ldexp(each(-1000, 0, 1000))
  (standard, trial) = (Lab(50, 3 * scale, 4 * scale), Lab(50, -3 * scale, -3.999_999_999_9 * scale))
  expect (trial.offset_from(standard).hue / scale).is_near(10 - 8e-11, 1e-12)
  expect (standard.offset_from(trial).hue / scale).is_near(8e-11 - 10, 1e-12)
}

test "ΔH* is what ΔC* leaves of Δa* and Δb*, with the sign of the turn" (
  from: (i8, i8),
  to: (i8, i8),
) {
  offset = Lab(50, F64(to.0), F64(to.1)).offset_from(Lab(50, F64(from.0), F64(from.1)))
  expect offset.chroma.hypot(offset.hue).is_near(offset.a.hypot(offset.b), 1e-11)
  expect (offset.hue < 0) == (Int(from.0) * to.1 < Int(from.1) * to.0)
}

test "a chroma or an offset that's too large for a float is refused" {
  huge = F64.max_value()
  expect Lab(0, huge, huge).chroma() fails :overflow
  expect Lab(0, huge, huge).hue() == 45
  expect Lab(0, huge, 0).offset_from(Lab(0, -huge, 0)) fails :overflow
  expect Lab(0, huge, 0).offset_from(Lab(huge, huge, 0)).lightness == -huge
}
