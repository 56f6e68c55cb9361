import ./light { Light }

fn brick() -> Surface { Surface(Curve(Bins([400, 600, 700]), [0.125, 0.5])) }

test "a surface reflects between none and all of the light" {
  expect Surface(Curve.flat(Range(400, 700), -0.001)) fails :negative(_)
  expect Surface(Curve.flat(Range(400, 700), 1.001)) fails :above_one(_)
}

test "a surface gives back its share of each wavelength" {
  light = Light(Curve(Bins([400, 500, 700]), [8.0, 16.0]))
  expect light.reflected_by(brick()).density == Curve(Bins([400, 500, 600, 700]), [1.0, 2.0, 8.0])
}

test "a surface has to cover the light that falls on it" {
  light = Light(Curve.flat(Range(600, 800), 2.0))
  expect light.reflected_by(brick()) fails :uncovered(_, _)
  expect light.reflected_by(brick(), :zero).energy() == 100
  expect light.reflected_by(brick().over(light.range(), :nearest)).energy() == 200
}

test "a rebinned surface has the same mean reflectance" {
  expect brick().rebinned(Bins([400, 700])).reflectance.values == [0.25]
  expect brick().rebinned(Bins([400, each(699.0, 701.0)])) fails :different_range(_, _)
}
