import ./fraction { Fraction }
import ./sketches { Cut, Sketch, probes }

test "a curve is level across each bin, and unknown outside them" {
  curve = Curve(Bins([400, 500, 700]), [2.0, -0.5])
  expect curve.at(each(400.0, 499.0)) == 2.0
  expect curve.at(each(500.0, 700.0)) == -0.5
  expect curve.at(each(399.0, 701.0)) is none
  expect curve.area() == 100.0
}

test "a curve needs one finite value for each bin" {
  bins = Bins([400, 500, 700])
  expect Curve(bins, [1.0]) fails :wrong_count(2, 1)
  expect Curve(bins, [1.0, each(F64.nan(), F64.infinity())]) fails :not_finite(bin)
    and bin == Range(500, 700)
}

test "a table's area is what the trapezoid rule gives" {
  curve = Curve.from_samples([(400, 1.0), (410, 3.0), (450, 2.0)])
  expect curve.range() == Range(400, 450)
  expect curve.area() == 10 * (1.0 + 3.0) / 2 + 40 * (3.0 + 2.0) / 2
}

test "a table of fractions has exactly the trapezoid rule's area, at decimal wavelengths too" {
  expect Curve.from_samples([(400.4, Fraction(1)), (400.7, Fraction(3))]).area() == Fraction(3, 5)
}

test "the area of fractions is exact, even between edges that no float holds" {
  expect Curve.flat(Range(400.1, 400.4), Fraction(1, 3)).area() == Fraction(1, 10)
}

test "floats convert to fractions and back" {
  floats = Curve(Bins([400, 500, 700]), [0.1, 1e300])
  fractions = Curve<Fraction>.from_floats(floats)
  expect fractions.at(400) == Fraction(1, 10)
  expect fractions.to_floats() == floats
}

test "a number that's too large for a float is refused" {
  expect Curve.flat(Range(400, 700), F64.max_value()).area() fails :overflow
  large = Fraction.from_float(1e300) else panic("it's finite")
  expect Curve.flat(Range(400, 700), large.mul(large)).to_floats() fails :overflow
}

test "cropping keeps the part that's asked for" {
  curve = Curve(Bins([400, 500, 600, 700]), [1.0, 2.0, 3.0])
  expect curve.over(Range(450, 600)) == Curve(Bins([450, 500, 600]), [1.0, 2.0])
  expect curve.over(curve.range()) == curve
}

test "a curve is only extended in the way that the caller says" {
  curve = Curve(Bins([400, 500, 700]), [1.0, 2.0])
  wider = Bins([380, 400, 500, 700, 780])
  expect curve.over(wider.range(), :zero) == Curve(wider, [0.0, 1.0, 2.0, 0.0])
  expect curve.over(wider.range(), :nearest) == Curve(wider, [1.0, 1.0, 2.0, 2.0])
  expect curve.over(Range(800, 900), :nearest) == Curve.flat(Range(800, 900), 2.0)
  expect curve.over(wider.range()) fails :uncovered(needed, known)
    and needed == wider.range()
    and known == curve.range()
}

test "a combination is right at every wavelength" (
  first: Sketch,
  second: Sketch,
  extension: Extension,
) {
  difference =
    first.curve<Fraction>().combine(second.curve<Fraction>(), extension, (a, b) => a.sub(b))
  expect difference.range() == first.bins().range()
  for wavelength in probes(difference.range()) {
    expected = first.percent_at(wavelength, extension) - second.percent_at(wavelength, extension)
    expect difference.at(wavelength) == Fraction(expected, 100)
  }
}

test "a new bin gets the mean of what it overlaps" {
  curve = Curve(Bins([400, 500, 700]), [Fraction(1), Fraction(2)])
  expect curve.rebinned(Bins([400, 550, 600, 700])).values
    == [Fraction(4, 3), Fraction(2), Fraction(2)]
}

test "rebinning won't drop or invent part of a curve" {
  curve = Curve.flat(Range(400, 700), 1.0)
  expect curve.rebinned(Bins([each(399.0, 401.0), 700])) fails :different_range(_, _)
  expect curve.rebinned(Bins([400, each(699.0, 701.0)])) fails :different_range(_, _)
}

test "rebinning fractions keeps the area exactly, in all and in each new bin" (
  sketch: Sketch,
  cuts: List<Cut>,
) {
  (before, bins) = (sketch.curve<Fraction>(), sketch.recut(cuts))
  after = before.rebinned(bins)
  expect after.bins == bins
  expect after.area() == Fraction(sketch.steps.sum(step => step.width * step.percent), 1000)
  for i in 0..bins.count() {
    expect after.over(bins.bin(i)).area() == before.over(bins.bin(i)).area()
  }
}

test "rebinning floats gives the exact values, to within rounding" (
  sketch: Sketch,
  cuts: List<Cut>,
) {
  exact = sketch.curve<Fraction>().rebinned(sketch.recut(cuts)).to_floats()
  rounded = sketch.curve<F64>().rebinned(sketch.recut(cuts))
  expect every i, value in exact.values { rounded.values[i].is_near(value, 1e-11 * value) }
  area = sketch.curve<F64>().area()
  expect rounded.area().is_near(area, 1e-14 * area)
}
