import ./fraction { Fraction }
import ./light { Light }
import ./sketches { Cut, Sketch, probes }

fn amber() -> Filter { Filter(Curve(Bins([400, 500, 600, 700]), [0.0, 0.25, 1.0])) }

test "a filter passes between none and all of the light" {
  expect Filter(Curve.flat(Range(400, 700), -0.001)) fails :negative(_)
  expect Filter(Curve(Bins([400, 500, 700]), [1.0, 1.001])) fails :above_one(bin)
    and bin == Range(500, 700)
}

test "a filter dims each wavelength by its share" {
  light = Light(Curve(Bins([450, 550, 650]), [8.0, 4.0]))
  expect light.through(amber()).density
    == Curve(Bins([450, 500, 550, 600, 650]), [0.0, 2.0, 1.0, 4.0])
}

test "light beyond a filter's range isn't dropped or passed unasked" {
  light = Light(Curve.flat(Range(600, 800), 2.0))
  expect light.through(amber()) fails :uncovered(_, _)
  expect light.through(amber(), :zero).energy() == 200
  expect light.through(amber(), :nearest).energy() == 400
  expect amber().stacked(amber().over(Range(450, 700))) fails :uncovered(_, _)
}

test "a stack does what its filters do in turn, in either order" (
  lamp: Sketch,
  a: Sketch,
  b: Sketch,
  extension: Extension,
) {
  light = Light(lamp.curve<Fraction>())
  (first, second) = (Filter(a.curve<Fraction>()), Filter(b.curve<Fraction>()))
  stack = first.stacked(second, extension)
  expect stack == second.stacked(first, extension)
  expect light.through(stack, extension)
    == light.through(first, extension).through(second, extension)
}

test "thickness scales absorbance" {
  expect amber().at_thickness(1) == amber()
  expect amber().at_thickness(2) == amber().stacked(amber())
  expect amber().at_thickness(0.5).transmittance.values == [0.0, 0.5, 1.0]
  expect amber().at_thickness(0).transmittance.values == [1.0, 1.0, 1.0]
  expect amber().at_thickness(1e300).transmittance.values == [0.0, 0.0, 1.0]
  expect amber().at_thickness(each(-1.0, F64.nan(), F64.infinity())) fails :bad_amount
}

test "a rebinned filter has its mean transmittance in each new bin" {
  bins = Bins([400, 450, 650, 700])
  expect amber().rebinned(bins) == Filter(Curve(bins, [0.0, 0.375, 1.0]))
  expect amber().rebinned(Bins([400, each(699.0, 701.0)])) fails :different_range(_, _)
}

test "a clear filter stays exactly clear on other bins" (sketch: Sketch, cuts: List<Cut>) {
  clear = Filter(Curve(sketch.bins(), List.filled(sketch.steps.size, 1.0)))
  expect clear.rebinned(sketch.recut(cuts)).transmittance.values.all(share => share == 1)
}

type Change = stack(Sketch, Extension) | thicken(F64) | thicken_pane(u8, u8) | rebin(u8)

test "nothing done to a filter makes it add light" (
  lamp: Sketch,
  glass: Sketch,
  changes: List<Change>,
  extension: Extension,
) {
  var filter = Filter(glass.curve<F64>())
  for change in changes {
    match change {
      :stack(other, how) => filter = filter.stacked(Filter(other.curve<F64>()), how)
      :thicken(ratio) if ratio >= 0 and ratio.is_finite() => filter = filter.at_thickness(ratio)
      :thicken(ratio) => expect filter.at_thickness(ratio) fails :bad_amount
      :thicken_pane(tenths, loss) => {
        factor = 1 - F64(loss) / 256
        filter = filter.at_thickness(F64(tenths) / 10, factor) catch :too_thick(bin) {
          expect (try filter.transmittance.at(bin.low)) > factor and tenths > 10
          continue
        }
      }
      :rebin(extra) =>
        filter = filter.rebinned(Bins.even(filter.range().low, filter.range().high, Int(extra) + 1))
    }
  }

  before = Light(lamp.curve<F64>())
  after = before.through(filter, extension)
  for wavelength in probes(before.range()) + after.density.bins.edges {
    expect (try after.density.at(wavelength)) <= (try before.density.at(wavelength))
  }
}
