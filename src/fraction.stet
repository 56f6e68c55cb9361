// Exact fractions of any size, for curves that mustn't be rounded.

part unreduced

import big { Integer }
import ./ratio { Ratio, arithmetic, decimal, ratio, same_ratio }

// Always in lowest terms, so `==` compares values.
pub type Fraction { pub readonly numerator: Integer, pub readonly denominator: Integer }
  claim @denominator.value() > 0

pub Fraction is Equal

Fraction is Shown {
  fn text(self) -> Text {
    if @denominator.to_int() == 1 { "{@numerator}" } else { "{@numerator}/{@denominator}" }
  }
}

pub fn Fraction.new(numerator: Int, denominator: Int = 1) -> Fraction {
  require denominator != 0

  Fraction.from_integers(Integer.from_int(numerator), Integer.from_int(denominator))
}

pub fn Fraction.from_int(number: Int) -> Fraction {
  claim result.top() == number and result.bottom() == 1

  Fraction { numerator: Integer.from_int(number), denominator: Integer.from_int(1) }
}

pub fn Fraction.from_integers(numerator: Integer, denominator: Integer) -> Fraction {
  require not denominator.is_zero()

  claim result.is_ratio(numerator.value(), denominator.value())
  claim if denominator.value() > 0 {
    result.exact() == ratio(numerator.value(), denominator.value())
  } by {
    same_ratio(result.top(), result.bottom(), numerator.value(), denominator.value())
  }

  // Giving the common factor the denominator's sign leaves the denominator positive.
  common = numerator.magnitude.gcd(denominator.magnitude)
  factor = Integer.from_sign_and_magnitude(denominator.negative, common)
  Fraction {
    numerator: divide_exactly(numerator, factor),
    denominator: divide_exactly(denominator, factor),
  }
}

fn divide_exactly(number: Integer, factor: Integer) -> Integer {
  claim result.value() * factor.value() == number.value()

  if factor.to_int() == 1 { return number }
  division = number.div_rem_floor(factor) else panic("a common factor isn't zero")
  if not division.remainder.is_zero() { panic("a common factor leaves no remainder") }
  division.quotient
}

// Returns the decimal that `number` prints as, so 0.1 gives 1/10. It's none for NaN or an infinity.
pub fn Fraction.from_float(number: F64) -> Fraction? {
  claim if result is some(fraction) { fraction.exact() == decimal(number) }

  (digits, exponent) = try number.decimal_digits()
  prove if number == 0 { digits == 0 and exponent == 0 }
  power = Integer.from_int(10).pow(exponent.abs())
  if exponent < 0 {
    Fraction.from_integers(Integer.from_int(digits), power)
  } else {
    Fraction { numerator: power.mul_int(digits), denominator: Integer.from_int(1) }
  }
}

// Returns the very number that a float holds. Below 1e-308, that can be far from what it prints as.
internal fn Fraction.from_binary(number: F64) -> Fraction? {
  (mantissa, exponent) = number.frexp()
  Fraction.from_integers(
    (try Integer.from_float(mantissa.ldexp(53))).shl(max(exponent, 0)),
    Integer.from_int(1).shl(53 + max(-exponent, 0)),
  )
}

// Returns the nearest float, or none if that would be infinite.
pub fn Fraction.to_float(self) -> F64? { @numerator.divide_to_float(@denominator) }

// These four operations cancel before they multiply. A running total can have thousands of digits,
// and a common factor is much slower to find in two such numbers than in a long and a short one.
pub fn Fraction.add(self, other: Fraction) -> Fraction {
  claim result.is_ratio(
    @top() * other.bottom() + other.top() * @bottom(),
    @bottom() * other.bottom(),
  )
  claim result.exact() == @exact().plus(other.exact()) by {
    arithmetic(@top(), @bottom(), other.top(), other.bottom())
    same_ratio(
      result.top(),
      result.bottom(),
      @top() * other.bottom() + other.top() * @bottom(),
      @bottom() * other.bottom(),
    )
  }

  @add_parts(other.numerator, other.denominator)
}

pub fn Fraction.sub(self, other: Fraction) -> Fraction {
  claim result.is_ratio(
    @top() * other.bottom() - other.top() * @bottom(),
    @bottom() * other.bottom(),
  )
  claim result.exact() == @exact().minus(other.exact()) by {
    arithmetic(@top(), @bottom(), other.top(), other.bottom())
    same_ratio(
      result.top(),
      result.bottom(),
      @top() * other.bottom() - other.top() * @bottom(),
      @bottom() * other.bottom(),
    )
  }

  @add_parts(other.numerator.neg(), other.denominator)
}

// Adds a fraction that's given as its two parts, in lowest terms.
fn Fraction.add_parts(self, numerator: Integer, denominator: Integer) -> Fraction {
  proved require denominator.value() > 0

  claim result.is_ratio(
    @top() * denominator.value() + numerator.value() * @bottom(),
    @bottom() * denominator.value(),
  )

  // Only a factor that the denominators share can cancel.
  sum = over_common_denominator(@numerator, @denominator, numerator, denominator)
  reduced = Fraction.from_integers(sum.numerator, sum.shared)
  Fraction {
    numerator: reduced.numerator,
    denominator: reduced.denominator.mul(sum.theirs).mul(sum.own),
  }
}

// A sum over the lowest common denominator. That's left as three factors: what the two denominators
// share, and the rest of each.
data CommonSum { numerator: Integer, shared: Integer, own: Integer, theirs: Integer }

// Adds a / b and c / d. The shared factor is quick to find if it's most of both denominators.
fn over_common_denominator(a: Integer, b: Integer, c: Integer, d: Integer) -> CommonSum {
  shared = b.magnitude.gcd(d.magnitude).to_integer()
  (own, theirs) = (divide_exactly(b, shared), divide_exactly(d, shared))
  CommonSum { numerator: a.mul(theirs).add(c.mul(own)), shared, own, theirs }
}

pub fn Fraction.mul(self, other: Fraction) -> Fraction {
  claim result.is_ratio(@top() * other.top(), @bottom() * other.bottom())
  claim result.exact() == @exact().times(other.exact()) by {
    arithmetic(@top(), @bottom(), other.top(), other.bottom())
    same_ratio(result.top(), result.bottom(), @top() * other.top(), @bottom() * other.bottom())
  }

  claim if @top() >= 0 and other.top() <= other.bottom() {
    result.top() * @bottom() <= @top() * result.bottom()
  } by {
    share_is_no_more(result, self, other)
  }

  uncanceled_product(
    Fraction.from_integers(@numerator, other.denominator),
    Fraction.from_integers(other.numerator, @denominator),
  )
}

pub fn Fraction.div(self, other: Fraction) -> Fraction {
  require not other.is_zero()

  claim result.is_ratio(@top() * other.bottom(), @bottom() * other.top())
  claim result.exact().times(other.exact()) == @exact() by {
    arithmetic(result.top(), result.bottom(), other.top(), other.bottom())
    same_ratio(result.top() * other.top(), result.bottom() * other.bottom(), @top(), @bottom())
  }

  uncanceled_product(
    Fraction.from_integers(@numerator, other.numerator),
    Fraction.from_integers(other.denominator, @denominator),
  )
}

// This is only in lowest terms if neither numerator shares a factor with the other's denominator.
fn uncanceled_product(first: Fraction, second: Fraction) -> Fraction {
  Fraction {
    numerator: first.numerator.mul(second.numerator),
    denominator: first.denominator.mul(second.denominator),
  }
}

pub fn Fraction.is_zero(self) -> Bool { @numerator.is_zero() }

pub fn Fraction.is_at_most(self, other: Fraction) -> Bool {
  claim result == (@top() * other.bottom() <= other.top() * @bottom())
  claim if @exact() == other.exact() { result }

  @numerator.mul(other.denominator).compare(other.numerator.mul(@denominator)) <= 0
}

internal spec fn Fraction.exact(self) -> Ratio { ratio(@top(), @bottom()) }
internal spec fn Fraction.top(self) -> Int { @numerator.value() }
internal spec fn Fraction.bottom(self) -> Int { @denominator.value() }

// Whether this fraction's value is exactly top / bottom.
internal spec fn Fraction.is_ratio(self, top: Int, bottom: Int) -> Bool {
  @top() * bottom == top * @bottom()
}

proof fn share_is_no_more(product: Fraction, amount: Fraction, share: Fraction) {
  require product.is_ratio(amount.top() * share.top(), amount.bottom() * share.bottom())
  require amount.top() >= 0, share.top() <= share.bottom()

  claim product.top() * amount.bottom() <= amount.top() * product.bottom()
}
