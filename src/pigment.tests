import ./bins { Bins }
import ./fixtures { even }
import ./sketches { Sketch, probes }

fn flat_pigment(absorption: F64, scattering: F64) -> Pigment {
  Pigment(Curve.flat(Range(400, 700), absorption), Curve.flat(Range(400, 700), scattering))
}

test "a pigment's curves can't be negative, or differ in range" {
  expect Pigment(even<F64>([1, -1, 1]), even<F64>([1, 1, 1])) fails :negative(_)
  expect Pigment(even<F64>([1, 1, 1]), even<F64>([1, -1, 1])) fails :negative(_)
  expect Pigment(even<F64>([1, 1, 1]), Curve.flat(Range(400, 600), 1.0)) fails :different_range(
    _, _,
  )
}

test "blue and yellow paint make green, where their mean would be gray" {
  blue = Pigment.from_surface(Surface(even<F64>([0.9, 0.5, 0.1])))
  yellow = Pigment.from_surface(Surface(even<F64>([0.1, 0.5, 0.9])))
  mixed = Pigment.blend([(blue, 1), (yellow, 1)]).opaque().reflectance.values
  expect mixed[0].is_near(0.1699, 1e-4) and mixed[1].is_near(0.5, 1e-15) and mixed[2] == mixed[0]
}

test "a white that scatters more lightens a blend more" {
  black = flat_pigment(1, 0)
  expect Pigment.blend([(black, 1), (flat_pigment(0, 4), 1)]).opaque().reflectance.values == [0.5]
  expect Pigment.blend([(black, 1), (flat_pigment(0, 40), 1)])
    .opaque().reflectance.values[0]
    .is_near(0.8, 1e-15)
}

test "a blend needs something in it" {
  pigment = flat_pigment(1, 1)
  expect Pigment.blend([]) fails :nothing_to_blend
  expect Pigment.blend([(pigment, 0)]) fails :nothing_to_blend
  expect Pigment.blend([
    (pigment, 2),
    (pigment, each(-1.0, F64.nan(), F64.infinity())),
  ]) fails :bad_amount
  expect Pigment.blend([(pigment, 1e308), (pigment, 1e308)]) fails :overflow
}

test "pigments of different ranges only blend when they're extended" {
  short = Pigment(Curve.flat(Range(400, 600), 3.0), Curve.flat(Range(400, 600), 1.0))
  expect Pigment.blend([(short, 1), (flat_pigment(1, 1), 1)]) fails :uncovered(_, _)
  expect Pigment.blend([(short, 1), (flat_pigment(1, 1), 1)], :zero).absorption.values == [2.0, 0.5]
}

test "a pigment whose amount is zero counts toward a blend's range" {
  wide = Range(400, 800)
  parts = [(flat_pigment(1, 4), 1.0), (Pigment(Curve.flat(wide, 3.0), Curve.flat(wide, 1.0)), 0.0)]
  expect Pigment.blend(parts) fails problem and problem == :uncovered(wide, Range(400, 700))

  coat = Pigment.blend(parts, :nearest).opaque()
  expect coat.range() == wide and coat.reflectance.values.all(share => share == 0.5)
}

test "what the model has no answer for is refused" {
  expect Pigment.from_surface(Surface(even<F64>([0.5, 0, 0.5]))) fails :perfect_black(bin)
    and bin == Range(500, 600)
  expect Pigment(even<F64>([1, 0, 0]), even<F64>([0, 1, 0])).opaque() fails :transparent(bin)
    and bin == Range(600, 700)
}

data Part { absorption: Sketch, scattering: Sketch, amount: u8 }

// It always scatters a little, so that it has an opaque color.
fn Part.pigment(self) -> Pigment {
  range = @absorption.bins().range()
  Pigment(@absorption.curve<F64>(), @scattering.curve<F64>().over(range, :zero).map(s => s + 0.01))
}

test "a blend's reflectance solves the model's equation at every wavelength" (
  first: Part,
  rest: List<Part>,
) {
  parts = ([first] + rest).map(part => (part.pigment(), F64(part.amount) + 1))
  surface = Pigment.blend(parts, :nearest).opaque()
  for wavelength in probes(surface.range()) {
    var k = 0.0, s = 0.0
    for (pigment, amount) in parts {
      nearest = wavelength.clamp(pigment.range().low, pigment.range().high)
      k += amount * (try pigment.absorption.at(nearest))
      s += amount * (try pigment.scattering.at(nearest))
    }

    r = try surface.reflectance.at(wavelength)
    expect 0 < r <= 1 and ((1 - r) * (1 - r) / (2 * r)).is_near(k / s, 1e-11)
  }
}

test "a glaze that doesn't scatter filters the light on its way in and out" {
  glaze = Pigment(even<F64>([0, 1, 2]), Curve(Bins([400, 450, 700]), [0.0, 0.0]))
  coated = glaze.coat_on(Surface(Curve(Bins([400, 550, 700]), [1.0, 0.5])), 0.25).reflectance
  expect coated.bins == Bins([400, 450, 500, 550, 600, 700])
  twice = F64(-0.5).exp()
  for i, expected in [1.0, 1.0, twice, 0.5 * twice, 0.5 * twice * twice] {
    expect coated.values[i].is_near(expected, 1e-15)
  }
}

test "a deep glaze isn't taken for a perfect black" {
  coated = flat_pigment(1, 0).coat_on(Surface(Curve.flat(Range(400, 700), 1.0)), 20)
  expected = F64(-40).exp()
  expect Pigment.from_surface(coated)
    .opaque().reflectance.values[0]
    .is_near(expected, 1e-13 * expected)
}

test "a coat needs a thickness, and a pigment that covers the ground" {
  ground = Surface(Curve.flat(Range(400, 800), 0.0))
  expect flat_pigment(0, 1)
    .coat_on(ground, each(-1.0, F64.nan(), F64.infinity()), :zero) fails :bad_amount
  expect flat_pigment(0, 1).coat_on(ground, 1) fails :uncovered(_, _)
  expect flat_pigment(0, 1).coat_on(ground, 1, :zero).reflectance.values == [0.5, 0.0]
}
