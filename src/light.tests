import ./fraction { Fraction }
import ./sketches { Cut, Sketch }

test "light can't be negative" {
  bins = Bins([400, 500, 700])
  expect Light(Curve(bins, [1.0, -0.001])) fails :negative(bin) and bin == Range(500, 700)
  expect Light.from_energies(bins, [1.0, -0.001]) fails :negative(_)
  expect Light(Curve(bins, [1.0, 0.0]))
    .scaled(each(-1.0, F64.nan(), F64.infinity())) fails :bad_amount
}

test "a bin's energy is spread over its width" {
  light = Light.from_energies(Bins([400, 500, 800]), [Fraction(50), Fraction(50)])
  expect light.density.values == [Fraction(1, 2), Fraction(1, 6)]
  expect light.energy() == Fraction(100)
  expect light.scaled(Fraction(1, 3)).energy() == Fraction(100, 3)
  expect light.over(Range(450, 650)).energy() == Fraction(50)
}

test "lights on different bins add up at each wavelength" {
  first = Light(Curve(Bins([400, 500, 700]), [1.0, 2.0]))
  second = Light(Curve(Bins([400, 600, 700]), [10.0, 20.0]))
  expect first.plus(second).density == Curve(Bins([400, 500, 600, 700]), [11.0, 12.0, 22.0])
}

test "lights of different ranges only add up when they're extended" {
  blue = Light(Curve.flat(Range(440, 460), 3.0))
  red = Light(Curve.flat(Range(620, 640), 2.0))
  white = Light(Curve.flat(Range(400, 700), 1.0))
  expect blue.plus(white) fails :uncovered(_, _)
  expect white.plus(blue) fails :uncovered(_, _)
  expect blue.plus(red, :zero).density == Curve(Bins([440, 460, 620, 640]), [3.0, 0.0, 2.0])
}

test "a sum has the energy of both lights, in either order" (a: Sketch, b: Sketch) {
  (first, second) = (Light(a.curve<Fraction>()), Light(b.curve<Fraction>()))
  expect first.plus(second, :zero).energy() == first.energy().add(second.energy())
  expect first.plus(second, :zero) == second.plus(first, :zero)
}

test "energy survives any series of rebinnings" (sketch: Sketch, series: List<List<Cut>>) {
  var light = Light(sketch.curve<Fraction>())
  energy = light.energy()
  for cuts in series {
    light = light.rebinned(sketch.recut(cuts))
    expect light.density.bins == sketch.recut(cuts)
    expect light.energy() == energy
  }
}

test "a rebinned light has the energy that was in each new bin" {
  light = Light.from_energies(Bins([400, 500, 700]), [Fraction(10), Fraction(40)])
  bins = Bins([400, 450, 600, 700])
  expect light.rebinned(bins) == Light.from_energies(bins, [5, 25, 20].map(n => Fraction(n)))
  expect light.rebinned(Bins([400, each(699.0, 701.0)])) fails :different_range(_, _)
}

test "a laser line isn't lost between coarse bins" {
  laser = Light.from_energies(Bins([632.8, 632.801]), [5.0]).over(Range(400, 700), :zero)
  expect laser.rebinned(Bins.even(400, 700, 7)).energy().is_near(5, 1e-14)
}

test "light that's too bright for floats is refused" {
  glare = Light(Curve.flat(Range(400, 700), F64.max_value()))
  expect glare.plus(glare) fails :overflow
  expect glare.scaled(2) fails :overflow
}

test "widths that add up to infinity are refused, and don't lose the light" {
  // The second width rounds up, and then so does the sum.
  bins = Bins([0, 3 * F64(2).powi(970), F64.max_value()])
  expect Light(Curve(bins, [1e-10, 1e-10])).rebinned(Bins.single(bins.range())) fails :overflow
}
