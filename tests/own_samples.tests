// Curves that hold a number type of the caller's own.

import spectra { Bins, Curve, Filter, Sample }
import /src/fixtures { meter, paint, to_places, warm }

// It defines only the members that have no default.
data Wrapped { number: F64 }

Wrapped is Sample {
  fn zero() -> Wrapped { Wrapped { number: 0 } }
  fn one() -> Wrapped { Wrapped { number: 1 } }

  fn from_float(number: F64) -> Wrapped? {
    if number.is_finite() { Wrapped { number } } else { none }
  }

  fn to_float(self) -> F64? {
    if @number.is_finite() { @number } else { none }
  }

  fn add(self, other: Wrapped) -> Wrapped { Wrapped { number: @number + other.number } }
  fn sub(self, other: Wrapped) -> Wrapped { Wrapped { number: @number - other.number } }
  fn mul(self, other: Wrapped) -> Wrapped { Wrapped { number: @number * other.number } }
  fn div(self, other: Wrapped) -> Wrapped { Wrapped { number: @number / other.number } }
  fn is_zero(self) -> Bool { @number == 0 }
  fn is_finite(self) -> Bool { @number.is_finite() }
  fn is_at_most(self, other: Wrapped) -> Bool { @number <= other.number }
  spec fn never_exceeds(self, other: Wrapped) -> Bool { @number <= other.number }
}

test "a type that wraps a float has a float's energies, colors and differences" {
  light = warm<Wrapped>()
  expect light.energy().number == 700
  expect light.rebinned(Bins.even(400, 700, 2)).density.values
      .map(value => value.number.round_to(6))
    == [1.333333, 3.333333]

  (orange, amber) = (paint<Wrapped>([0.1, 0.3, 0.8]), paint<Wrapped>([0.1, 0.5, 0.8]))
  measure = meter<Wrapped>()
  expect to_places(measure.lab(orange, light), 6) == (73.882809, 32.480468, 52.795769)
  expect measure.observer.difference(orange, amber, light).number.round_to(8) == 0.12173913
}

// It has a sum of its own, which rounds differently from the package's.
data Backward { number: F64 }

Backward is Sample {
  fn weighted_sum(values: [Backward], weights: [Backward]) -> Backward {
    var total = 0.0
    for i, value in reverse values { total += value.number * weights[i].number }
    Backward { number: total }
  }

  fn zero() -> Backward { Backward { number: 0 } }
  fn one() -> Backward { Backward { number: 1 } }

  fn from_float(number: F64) -> Backward? {
    if number.is_finite() { Backward { number } } else { none }
  }

  fn to_float(self) -> F64? {
    if @number.is_finite() { @number } else { none }
  }

  fn add(self, other: Backward) -> Backward { Backward { number: @number + other.number } }
  fn sub(self, other: Backward) -> Backward { Backward { number: @number - other.number } }
  fn mul(self, other: Backward) -> Backward { Backward { number: @number * other.number } }
  fn div(self, other: Backward) -> Backward { Backward { number: @number / other.number } }
  fn is_zero(self) -> Bool { @number == 0 }
  fn is_finite(self) -> Bool { @number.is_finite() }
  fn is_at_most(self, other: Backward) -> Bool { @number <= other.number }
  spec fn never_exceeds(self, other: Backward) -> Bool { @number <= other.number }
}

test "a clear filter stays exactly clear on other bins, however its type adds up" {
  // These widths differ so much that their sum depends on its order.
  bins =
    Bins(List.filled_by(each(3..40), i => 0.1 * F64(i * i * i * i) + 0.001 * F64(i + 1).sqrt()))
  clear = Filter(Curve(bins, List.filled(bins.count(), Backward { number: 1 })))
  expect clear.rebinned(Bins.single(bins.range())).transmittance.values[0].number == 1
}
