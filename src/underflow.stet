// Colors and differences don't depend on how faint a light is, but faint floats lose their digits
// when they're multiplied. So each is worked out in the caller's own samples, and then again on
// `Unrounded` curves if it `may_have_underflowed`.

import ./curve { Curve, Extension, width, widths_of }
import ./fraction { Fraction }
import ./problem { Problem }
import ./sample { Sample, as_fraction }

// Whether underflow may have cost digits to the area under a channel times some other curves.
// `gain` is the most that a product was multiplied by afterward. A large gain or a wide bin can
// make an area look healthy though its terms underflowed, so it's also judged with both divided
// out.
internal fn may_have_underflowed<N: Sample>(
  area: N,
  channel: Curve<N>,
  factors: [read Curve<N>],
  extension: Extension?,
  gain: N,
) -> Bool fails Problem {
  claim if every factor in factors { factor.reaches(channel.range(), extension) } { succeeds }
  claim never (fails :overflow)
  claim if N.is_exact() { succeeds and not result }

  if not area.is_tiny() and not area.div(width<N>(channel.range())).div(gain).is_tiny() {
    return false
  }

  // An area of zero is exact if one curve or another is zero at every wavelength.
  var overlap = copy channel
  for factor in factors {
    invariant overlap.range() == channel.range()

    overlap = overlap.masked_by(factor, extension)
  }

  not overlap.is_zero()
}

// A curve of N whose values are held as fractions, so that no product of them underflows. It isn't
// a `Curve<Fraction>`, since its bins have to stay as wide as they are in N. Fractions measure the
// gap between the edges' decimals, which for a narrow bin isn't what its energy was spread over.
internal type Unrounded<N: Sample> { fractions: Curve<Fraction> }

// Values go by way of a float, so a caller's type that holds more digits keeps just a float's.
internal fn Unrounded.new(curve: Curve<N>) -> Unrounded<N> {
  {
    values = curve.to_floats().values.map(value => as_fraction(value))
    Unrounded { fractions: Curve(curve.bins, values) }
  } catch _ {
    panic("values are finite")
  }
}

// Lets one formula run on ordinary curves and on unrounded ones, each with its own kind of area.
internal trait Integrand: Owned + Copy {
  type Value: Sample

  product(self, other: Self, extension: Extension?) -> Self fails Problem uses nothing

  // Returns the size of each value, on the bins of the product with `other`.
  sizes(self, other: Self) -> Self fails Problem uses nothing

  area(self) -> Self.Value fails Problem uses nothing

  spec curve(self) -> Curve<Self.Value>
}

pub Curve<N: Sample> is Integrand {
  Value = N

  fn product(self, other: Curve<N>, extension: Extension?) -> Curve<N> {
    @product(other, extension)
  }

  fn sizes(self, other: Curve<N>) -> Curve<N> { @sizes(other) }
  fn area(self) -> N { @area() }
  spec fn curve(self) -> Curve<N> { self }
}

pub Unrounded<N: Sample> is Integrand {
  Value = Fraction

  fn product(self, other: Unrounded<N>, extension: Extension?) -> Unrounded<N> {
    Unrounded { fractions: @fractions.product(other.fractions, extension) }
  }

  fn sizes(self, other: Unrounded<N>) -> Unrounded<N> {
    Unrounded { fractions: @fractions.sizes(other.fractions) }
  }

  fn area(self) -> Fraction {
    widths = widths_of<N>(@fractions.bins).map(each => as_fraction(each))
    Fraction.weighted_sum(@fractions.values, widths)
  }

  spec fn curve(self) -> Curve<Fraction> { @fractions }
}
