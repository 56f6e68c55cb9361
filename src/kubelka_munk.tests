test "an opaque layer follows the textbook's formula" {
  (absorption, scattering) = (each(0.0, 0.01, 1.0, 7.0), each(0.5, 1.0, 30.0))
  ratio = absorption / scattering
  expected = 1 + ratio - (ratio * ratio + 2 * ratio).sqrt()
  expect opaque_reflectance(absorption, scattering).is_near(expected, 1e-14)
}

test "K/S gives its reflectance back, however dark" {
  reflectance = each(1.0, 0.999999, 0.5, 0.03, 1e-9, 1e-200)
  expect opaque_reflectance(absorption_ratio(reflectance), 1)
    .is_near(reflectance, 1e-14 * reflectance)
}

expect opaque_reflectance(1, each(0.0, -0.0, 1e-320)) == 0
