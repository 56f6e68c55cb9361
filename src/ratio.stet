// The rational numbers, for claims. They say what "exact" means, and share no code with Fraction.

import big

// Always in lowest terms, so `==` compares values.
pub spec type Ratio { pub readonly top: Int, pub readonly bottom: Int }
  claim @bottom > 0 and lowest_terms(@top, @bottom) == (@top, @bottom)

pub Ratio is Equal

pub spec fn ratio(top: Int, bottom: Int) -> Ratio {
  opaque

  require bottom > 0

  claim result.top * bottom == top * result.bottom

  (new_top, new_bottom) = lowest_terms(top, bottom)
  same_lowest_terms(top, bottom, new_top, new_bottom)
  Ratio { top: new_top, bottom: new_bottom }
}

pub spec fn Ratio.plus(self, other: Ratio) -> Ratio {
  opaque
  ratio(@top * other.bottom + other.top * @bottom, @bottom * other.bottom)
}

pub spec fn Ratio.minus(self, other: Ratio) -> Ratio {
  opaque
  ratio(@top * other.bottom - other.top * @bottom, @bottom * other.bottom)
}

pub spec fn Ratio.times(self, other: Ratio) -> Ratio {
  opaque
  ratio(@top * other.top, @bottom * other.bottom)
}

// The decimal that a float prints as.
pub spec fn decimal(number: F64) -> Ratio {
  opaque
  if number == 0 { return ratio(0, 1) }
  (digits, exponent) = number.decimal_digits() else return ratio(0, 1)
  power = big.power(10, exponent.abs())
  if exponent < 0 { ratio(digits, power) } else { ratio(digits * power, 1) }
}

// This goes by the continued fraction, which depends only on the value.
spec fn lowest_terms(top: Int, bottom: Int) -> (Int, Int) {
  opaque

  require bottom > 0
  decreases bottom

  claim result.1 > 0 and result.0 * bottom == top * result.1

  (whole, rest) = (top.floor_div(bottom), top.floor_mod(bottom))
  if rest == 0 { return (whole, 1) }
  (over, under) = lowest_terms(bottom, rest)
  (whole * over + under, over)
}

proof fn same_lowest_terms(a: Int, b: Int, c: Int, d: Int) {
  require b > 0, d > 0, a * d == c * b
  decreases b

  claim lowest_terms(a, b) == lowest_terms(c, d)

  if a.floor_mod(b) != 0 { same_lowest_terms(b, a.floor_mod(b), d, c.floor_mod(d)) }
  unfold lowest_terms(c, d)
}

pub proof fn same_ratio(a: Int, b: Int, c: Int, d: Int) {
  require b > 0, d > 0, a * d == c * b

  claim ratio(a, b) == ratio(c, d)

  same_lowest_terms(a, b, c, d)
}

proof fn is_its_own_ratio(x: Ratio) { claim x == ratio(x.top, x.bottom) }

// The school rules for a / b and c / d, which needn't be in lowest terms.
pub proof fn arithmetic(a: Int, b: Int, c: Int, d: Int) {
  require b > 0, d > 0

  spec x = ratio(a, b)
  spec y = ratio(c, d)

  claim x.plus(y) == ratio(a * d + c * b, b * d) by {
    same_ratio(x.top * y.bottom + y.top * x.bottom, x.bottom * y.bottom, a * d + c * b, b * d)
  }

  claim x.minus(y) == ratio(a * d - c * b, b * d) by {
    same_ratio(x.top * y.bottom - y.top * x.bottom, x.bottom * y.bottom, a * d - c * b, b * d)
  }

  claim x.times(y) == ratio(a * c, b * d) by {
    same_ratio(x.top * y.top, x.bottom * y.bottom, a * c, b * d)
  }
}

// The two zeros are equal floats, though they aren't identical.
pub proof fn equal_floats(x: F64, y: F64) {
  require x == y

  claim decimal(x) == decimal(y)
}

pub proof fn zero_laws(x: Ratio) {
  claim x.minus(x) == ratio(0, 1)
  claim x.plus(ratio(0, 1)) == x and ratio(0, 1).plus(x) == x
  claim x.times(ratio(0, 1)) == ratio(0, 1)

  is_its_own_ratio(x)
  arithmetic(x.top, x.bottom, 0, 1)
  same_ratio(0, x.bottom * x.bottom, 0, 1)
}

pub proof fn one_changes_nothing(x: Ratio) { claim ratio(1, 1).times(x) == x }

pub proof fn plus_regroups(x: Ratio, y: Ratio, z: Ratio) {
  claim x.plus(y).plus(z) == x.plus(y.plus(z))

  is_its_own_ratio(x)
  arithmetic(x.top * y.bottom + y.top * x.bottom, x.bottom * y.bottom, z.top, z.bottom)
  arithmetic(x.top, x.bottom, y.top * z.bottom + z.top * y.bottom, y.bottom * z.bottom)
}

pub proof fn minus_undoes_plus(x: Ratio, y: Ratio) {
  claim x.plus(y).minus(x) == y
  claim x.plus(y.minus(x)) == y

  is_its_own_ratio(x)
  (sum, gap) = (x.top * y.bottom + y.top * x.bottom, y.top * x.bottom - x.top * y.bottom)
  both = x.bottom * y.bottom
  arithmetic(sum, both, x.top, x.bottom)
  arithmetic(x.top, x.bottom, gap, both)
  same_ratio(sum * x.bottom - x.top * both, both * x.bottom, y.top, y.bottom)
}

pub proof fn gaps_add_up(x: Ratio, y: Ratio, z: Ratio) {
  claim y.minus(x).plus(z.minus(y)) == z.minus(x)

  (a, b) = (y.top * x.bottom - x.top * y.bottom, y.bottom * x.bottom)
  (c, d) = (z.top * y.bottom - y.top * z.bottom, z.bottom * y.bottom)
  arithmetic(a, b, c, d)
  same_ratio(a * d + c * b, b * d, z.top * x.bottom - x.top * z.bottom, z.bottom * x.bottom)
}

pub proof fn times_distributes(x: Ratio, y: Ratio, z: Ratio) {
  claim x.times(y).plus(x.times(z)) == x.times(y.plus(z))

  is_its_own_ratio(x)
  (a, b, c, d) = (x.top * y.top, x.bottom * y.bottom, x.top * z.top, x.bottom * z.bottom)
  (e, f) = (y.top * z.bottom + z.top * y.bottom, y.bottom * z.bottom)
  arithmetic(a, b, c, d)
  arithmetic(x.top, x.bottom, e, f)
  same_ratio(a * d + c * b, b * d, x.top * e, x.bottom * f)
}
