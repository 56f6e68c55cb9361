test "an opaque layer follows the textbook's formula" {
  (absorption, scattering) = (each(0.0, 0.01, 1.0, 7.0), each(0.5, 1.0, 30.0))
  ratio = absorption / scattering
  expected = 1 + ratio - (ratio * ratio + 2 * ratio).sqrt()
  expect opaque_reflectance(absorption, scattering).is_near(expected, 1e-14)
}

test "K/S gives its reflectance back, however dark" {
  reflectance = each(1.0, 0.999999, 0.5, 0.03, 1e-9, 1e-200)
  expect opaque_reflectance(absorption_ratio(reflectance), 1)
    .is_near(reflectance, 1e-14 * reflectance)
}

expect opaque_reflectance(1, each(0.0, -0.0, 1e-320)) == 0

// Builds the layer up in thin slices, by the model's own equation: dR/dx = S - 2(K + S)R + SR^2.
fn by_slices(absorption: F64, scattering: F64, thickness: F64, ground: F64) -> F64 {
  var reflectance = ground
  step = thickness / 4000
  for _ in 0..4000 {
    halfway = reflectance + slope(absorption, scattering, reflectance) * step / 2
    reflectance += slope(absorption, scattering, halfway) * step
  }

  reflectance
}

fn slope(k: F64, s: F64, r: F64) -> F64 { s - 2 * (k + s) * r + s * r * r }

test "a coat reflects what its thin slices add up to" {
  (k, s) = (each(0.0, 1e-20, 0.3, 2.0), each(0.0, 0.5, 3.0))
  (thickness, ground) = (each(0.0, 0.1, 2.0), each(0.0, 0.4, 1.0))
  expect coat_reflectance(k, s, thickness, ground).is_near(by_slices(k, s, thickness, ground), 1e-7)
}

test "a thick coat hides its ground" {
  expect coat_reflectance(0.3, 2, each(100.0, 1e308), each(0.0, 1.0))
    .is_near(opaque_reflectance(0.3, 2), 1e-15)
}

test "the unit of thickness doesn't matter" {
  unit = each(1e-200, 1e-12, 1e12, 1e200)
  (k, s, thickness) = (each(0.0, 0.3), each(0.0, 2.0), 0.7)
  expect coat_reflectance(k * unit, s * unit, thickness / unit, 0.4)
    .is_near(coat_reflectance(k, s, thickness, 0.4), 1e-15)
  expect opaque_reflectance(k * unit, s * unit).is_near(opaque_reflectance(k, s), 1e-15)
}

test "a very thin coat on black keeps all of its digits" {
  // These are the first terms of the series for the model's equation, where K and S are 1.
  x = each(1e-6, 1e-7, 1e-8, 1e-9, 1e-100)
  expect coat_reflectance(1, 1, x, 0).is_near(x - 2 * x * x + 3 * x * x * x, 1e-14 * x)
  expect coat_reflectance(1e-300, 1, 1e-170, 0).is_near(1e-170, 1e-184)
}

type Exponent = Int where -40 <= it <= 2
data Scientific { digits: u8, exponent: Exponent }

fn Scientific.value(self) -> F64 { F64.from_decimal(@digits, @exponent) }

// The tolerances here are shares of the answer, so that they still mean something for a dark coat.
test "a coat keeps its digits however dark it is" (
  scattering: Scientific,
  tenths: u8,
  ground_level: u8,
) {
  (s, thickness, ground) = (scattering.value(), F64(tenths) / 10, F64(ground_level) / 255)

  glaze = ground * (-2 * thickness).exp()
  expect coat_reflectance(1, 0, thickness, ground).is_near(glaze, 1e-13 * glaze)

  hiding = opaque_reflectance(1, s)
  expect coat_reflectance(1, s, 1000, ground).is_near(hiding, 1e-13 * hiding)

  two_coats = coat_reflectance(1, s, thickness, coat_reflectance(1, s, thickness, ground))
  expect coat_reflectance(1, s, 2 * thickness, ground).is_near(two_coats, 1e-13 * two_coats)
}

fn extreme() -> F64 { each(0.0, -0.0, 5e-324, 1e-150, 1.0, 1e150) }

test "a coat reflects between none and all of the light, at any scale" {
  expect 0 <= coat_reflectance(extreme(), extreme(), extreme(), each(0.0, 0.5, 1.0)) <= 1
}

expect coat_reflectance(0, 1e308, 1, 0.5) fails :overflow
expect coat_reflectance(0, 1e200, 1e200, 0.5) fails :overflow
