// The numbers that a curve can hold: F64s, which are fast, or Fractions, which are exact.

part long_sum, sum

import ./fraction { Fraction, Unreduced }
import ./problem { Problem }
import ./ratio { Ratio, decimal, one_changes_nothing, plus_regroups, ratio, zero_laws }

pub trait Sample: Owned + Copy {
  zero() -> Self uses nothing
    claim result.is_finite() and result.never_exceeds(result) and result.never_exceeds(Self.one())
    claim if Self.is_exact() { result.exact() == ratio(0, 1) }

  one() -> Self uses nothing
    claim if Self.is_exact() { result.exact() == ratio(1, 1) }

  from_float(number: F64) -> Self? uses nothing
    claim if result is some(sample) { sample.is_finite() }
    claim if Self.is_exact() and result is some(sample) { sample.exact() == decimal(number) }

  to_float(self) -> F64? uses nothing

  // These two go by way of a float, so a type that holds more digits should have its own.
  from_fraction(number: Fraction) -> Self? uses nothing {
    claim if Self.is_exact() { result is some(sample) and sample.exact() == number.exact() }

    Self.from_float(try number.to_float())
  }

  to_fraction(self) -> Fraction? uses nothing {
    claim if Self.is_exact() { result is some(number) and number.exact() == @exact() }

    Fraction.from_binary(try @to_float())
  }

  add(self, other: Self) -> Self uses nothing
    claim if Self.is_exact() { result.exact() == @exact().plus(other.exact()) }

  // The sum of each value times its weight.
  weighted_sum(values: [Self], weights: [Self]) -> Self uses nothing {
    require values.size == weights.size

    claim if Self.is_exact() { result.exact() == exact_sum(values, weights) }

    sum_by_halves(values, weights)
  }

  sub(self, other: Self) -> Self uses nothing
    claim if Self.is_exact() { result.exact() == @exact().minus(other.exact()) }
    // Negating a negative number gives an amount.
    claim if @is_zero() and other.is_finite() and not @never_exceeds(other) {
      result.is_finite() and @never_exceeds(result)
    }

  mul(self, other: Self) -> Self uses nothing
    claim if Self.is_exact() { result.exact() == @exact().times(other.exact()) }
    // A share of an amount is never more than the amount, even after rounding.
    claim if @is_finite()
        and Self.zero().never_exceeds(self)
        and Self.zero().never_exceeds(other)
        and other.never_exceeds(Self.one()) {
          result.is_finite() and result.never_exceeds(self)
        }

  div(self, other: Self) -> Self uses nothing
    require not other.is_zero()
    claim if Self.is_exact() { result.exact().times(other.exact()) == @exact() }
    claim if @is_finite() and other.is_finite() { result.never_exceeds(result) }  // It isn't NaN.

  is_zero(self) -> Bool uses nothing
    claim result == (@never_exceeds(Self.zero()) and Self.zero().never_exceeds(self))

  // Whether a sum that came to this may have lost digits because its terms underflowed.
  is_tiny(self) -> Bool uses nothing {
    claim if Self.is_exact() { not result }

    false
  }

  is_finite(self) -> Bool uses nothing
    claim if Self.is_exact() { result }

  is_at_most(self, other: Self) -> Bool uses nothing
    claim result == @never_exceeds(other)

  // What `is_at_most` means, for claims.
  spec never_exceeds(self, other: Self) -> Bool

  // Whether this type never rounds or overflows. If so, `exact` is the number that a sample is.
  spec is_exact() -> Bool { false }
  spec exact(self) -> Ratio { ratio(0, 1) }
}

pub F64 is Sample {
  fn zero() -> F64 { 0.0 }
  fn one() -> F64 { 1.0 }

  fn from_float(number: F64) -> F64? {
    if number.is_finite() { number } else { none }
  }

  fn to_float(self) -> F64? {
    if @is_finite() { self } else { none }
  }

  fn add(self, other: F64) -> F64 { self + other }
  fn sub(self, other: F64) -> F64 { self - other }
  fn mul(self, other: F64) -> F64 { self * other }
  fn div(self, other: F64) -> F64 { self / other }
  fn is_zero(self) -> Bool { self == 0 }
  fn is_tiny(self) -> Bool { @abs() < F64.smallest_normal() / F64.epsilon() }
  fn is_finite(self) -> Bool { @is_finite() }
  fn is_at_most(self, other: F64) -> Bool { self <= other }
  spec fn never_exceeds(self, other: F64) -> Bool { self <= other }
}

pub Fraction is Sample {
  fn zero() -> Fraction { Fraction.from_int(0) }
  fn one() -> Fraction { Fraction.from_int(1) }
  fn from_float(number: F64) -> Fraction? { Fraction.from_float(number) }
  fn to_float(self) -> F64? { @to_float() }
  fn from_fraction(number: Fraction) -> Fraction? { number }
  fn to_fraction(self) -> Fraction? { self }
  fn add(self, other: Fraction) -> Fraction { @add(other) }
  fn sub(self, other: Fraction) -> Fraction { @sub(other) }
  fn mul(self, other: Fraction) -> Fraction { @mul(other) }
  fn div(self, other: Fraction) -> Fraction { @div(other) }
  fn is_zero(self) -> Bool { @is_zero() }
  fn is_finite(self) -> Bool { true }
  fn is_at_most(self, other: Fraction) -> Bool { @is_at_most(other) }

  fn weighted_sum(values: [Fraction], weights: [Fraction]) -> Fraction {
    sum_of_fractions(values, weights)
  }

  spec fn never_exceeds(self, other: Fraction) -> Bool {
    opaque
    @top() * other.bottom() <= other.top() * @bottom()
  }

  spec fn is_exact() -> Bool { true }
  spec fn exact(self) -> Ratio { @exact() }
}

pub fn is_amount<N: Sample>(number: N) -> Bool {
  number.is_finite() and N.zero().is_at_most(number)
}

pub fn is_share<N: Sample>(number: N) -> Bool { is_amount(number) and number.is_at_most(N.one()) }

pub fn is_level<N: Sample>(values: [N]) -> Bool {
  claim result == every value in values {
    value.never_exceeds(values[0]) and values[0].never_exceeds(value)
  }

  values.all(value => value.is_at_most(values[0]) and values[0].is_at_most(value))
}

pub fn magnitude<N: Sample>(number: N) -> N {
  claim identical(result, number) or identical(result, N.zero().sub(number))
  claim if number.is_finite() { result.is_finite() and N.zero().never_exceeds(result) }

  if N.zero().is_at_most(number) { number } else { N.zero().sub(number) }
}

// Passes a result on, unless floats overflowed on the way to it.
pub fn finite<N: Sample>(take number: N) -> N fails Problem {
  if not number.is_finite() { fail :overflow }
  number
}

// Returns the very number that a sample holds.
pub fn as_fraction<N: Sample>(number: N) -> Fraction {
  number.to_fraction() else panic("values, widths and responses are finite")
}

// Returns the sample that's nearest to a fraction.
pub fn rounded<N: Sample>(exact: Fraction) -> N fails Problem {
  N.from_fraction(exact) else fail :overflow
}

// Sample doesn't promise this of every type, and the prover already knows it of floats.
pub proof fn order_carries() {
  claim every low: Fraction, middle: Fraction, high: Fraction {
    if low.never_exceeds(middle) and middle.never_exceeds(high) { low.never_exceeds(high) }
  }
}
