import big { Integer }

// A term has one of these as a factor, so some of a sum's terms share a long one and some don't.
type Factor = short | long | other_long
data Term { factor: Factor, top: i8, bottom: u8, weight: i8 }

fn Term.value(self) -> Fraction {
  (top, bottom) = match @factor {
    :short => (1, 1)
    :long => (6, 35)
    :other_long => (14, 15)
  }

  Fraction.from_integers(Integer.from_int(top).pow(300), Integer.from_int(bottom).pow(300))
    .mul(Fraction(@top, Int(@bottom) + 1))
}

test "a sum of fractions is what a running total gives, in lowest terms, however long they are" (
  terms: List<Term>,
) {
  (values, weights) =
    (terms.map(term => term.value()), terms.map(term => Fraction(term.weight, 10)))
  var total = Fraction(0)
  for i, value in values { total = total.add(value.mul(weights[i])) }

  expect Fraction.weighted_sum(values, weights) == total

  opposites = weights.map(weight => Fraction(0).sub(weight))
  expect Fraction.weighted_sum(values + values, weights + opposites) == Fraction(0)
}
