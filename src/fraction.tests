test "a fraction is kept in lowest terms, with its sign on top" {
  expect "{Fraction(6, -4)}" == "-3/2"
  expect "{Fraction(-8, -4)}" == "2"
  expect Fraction(0, -7) == Fraction(0)
}

test "arithmetic is exact" {
  expect Fraction(1, 3).add(Fraction(1, 6)) == Fraction(1, 2)
  expect Fraction(1, 3).sub(Fraction(1, 2)) == Fraction(-1, 6)
  expect Fraction(2, 3).mul(Fraction(9, 4)) == Fraction(3, 2)
  expect Fraction(2, 3).div(Fraction(-4, 9)) == Fraction(-3, 2)
  expect "{Fraction(Int.min_value(), -1).mul(Fraction(2))}" == "18446744073709551616"
}

test "equal values are ==, however they were reached" (a: Int, b: Int, c: Int) {
  if b == 0 or c == 0 { return }
  (x, y) = (Fraction(a, b), Fraction(b, c))
  expect x.add(y).sub(y) == x
  expect x.mul(y).div(y) == x
}

test "every operation gives lowest terms" (a: i8, b: i8, c: i8, d: i8) {
  if b == 0 or d == 0 { return }
  (x, y) = (Fraction(a, b), Fraction(c, d))
  (ad, cb, bd) = (Int(a) * d, Int(c) * b, Int(b) * d)
  expect x.add(y) == Fraction(ad + cb, bd)
  expect x.sub(y) == Fraction(ad - cb, bd)
  expect x.mul(y) == Fraction(Int(a) * c, bd)
  expect c == 0 or x.div(y) == Fraction(ad, cb)
}

type Operation = add | sub | mul | div

fn Operation.of(self, x: Fraction, y: Fraction) -> Fraction {
  match self {
    :add => x.add(y)
    :sub => x.sub(y)
    :mul => x.mul(y)
    :div => x.div(y)
  }
}

// This runs out of time if an operation's cost grows with the square of the long one's digits.
test "every operation on a long fraction and a short one is quick" {
  long = Fraction.from_integers(Integer.from_int(3).pow(150_000), Integer.from_int(7).pow(85_000))
  (operation, is_first) = (each(Operation.all), each(true, false))
  for i in 1..=1000 {
    short = Fraction(i, i + 1)
    result = if is_first { operation.of(long, short) } else { operation.of(short, long) }
    expect not result.is_zero()
  }
}

test "a float is read as the decimal that it prints as" {
  expect Fraction.from_float(0.1) == Fraction(1, 10)
  expect Fraction.from_float(-382.5) == Fraction(-765, 2)
  expect Fraction.from_float(400.0) == Fraction(400)
  expect Fraction.from_float(each(F64.nan(), F64.infinity())) is none
}

test "a float comes back unchanged" (number: F64) {
  match Fraction.from_float(number) {
    some(fraction) => expect fraction.to_float() == number
    none => expect not number.is_finite()
  }
}
