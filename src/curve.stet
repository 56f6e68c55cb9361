// A quantity that varies with wavelength. Lights, filters, surfaces, pigments and observers are all
// made of these.

part area, area_proofs

import ./bins { Alignment, Bins, Range }
import ./fraction { Fraction }
import ./problem { Problem }
import ./ratio {
  Ratio, decimal, equal_floats, gaps_add_up, minus_undoes_plus, plus_regroups, ratio,
  times_distributes, zero_laws,
}
import ./sample {
  Sample, exact_sum, exact_total, finite, is_amount, is_level, is_share, magnitude, total_of,
}

// The curve is level across each bin, and unknown outside its range.
pub type Curve<N: Sample = F64> { pub readonly bins: Bins, pub readonly values: List<N> }
  claim @values.size == @bins.count()
  claim every value in @values { value.is_finite() }

pub Curve is Equal

// What to assume about a curve beyond its ends: that it's zero, or keeps its value at the nearest
// end. Every call that takes one fails with `:uncovered` if it needs one and is given none.
pub type Extension = zero | nearest

pub fn Curve.new(take bins: Bins, take values: List<N>) -> Curve<N> fails Problem {
  claim succeeds == (values.size == bins.count() and every value in values { value.is_finite() })
  claim if succeeds {
    identical(result.bins, bins) and identical(result.values, values)
  }

  if values.size != bins.count() { fail :wrong_count(bins.count(), values.size) }
  if values.find_where(value => not value.is_finite()) is some(i) { fail :not_finite(bins.bin(i)) }
  Curve { bins, values }
}

// Makes a curve from a table of (wavelength, value) rows, on the bins of `Bins.around`. Its area is
// what the trapezoid rule gives for the table.
pub fn Curve.from_samples(samples: [(F64, N)]) -> Curve<N> fails Problem {
  Curve(Bins.around(samples.map(row => row.0)), samples.map(row => row.1))
}

pub fn Curve.flat(range: Range, take value: N) -> Curve<N> fails Problem {
  Curve(Bins.single(range), [value])
}

// Makes a curve of values that were worked out from finite ones, and so can only have overflowed.
fn Curve.computed(take bins: Bins, take values: List<N>) -> Curve<N> fails Problem {
  require values.size == bins.count()

  if not values.all(value => value.is_finite()) { fail :overflow }
  Curve { bins, values }
}

internal fn Curve.check_not_negative(self) fails Problem {
  if @values.find_where(value => not is_amount(value)) is some(i) { fail :negative(@bins.bin(i)) }
}

internal fn Curve.check_shares(self) fails Problem {
  @check_not_negative()
  if @values.find_where(value => not is_share(value)) is some(i) { fail :above_one(@bins.bin(i)) }
}

internal fn Curve.check_reaches(self, range: Range, extension: Extension?) fails Problem {
  if extension is none and not @range().covers(range) { fail :uncovered(range, @range()) }
}

// Returns the first bin whose value is zero.
internal fn Curve.first_zero(self) -> Range? {
  @bins.bin(try @values.find_where(value => value.is_zero()))
}

internal fn Curve.is_zero(self) -> Bool { @values.all(value => value.is_zero()) }

pub fn Curve.range(self) -> Range { @bins.range() }

// Returns none outside the curve's range.
pub fn Curve.at(self, wavelength: F64) -> N? { @values[try @bins.find(wavelength)] }

// Crops or extends the curve to a range.
pub fn Curve.over(self, range: Range, extension: Extension? = none) -> Curve<N> fails Problem {
  claim if @reaches(range, extension) { succeeds } else { fails :uncovered(_, _) }
  claim if succeeds { result.is_fitted(self, range, extension) }

  Curve.flat(range, N.zero()).combine(self, extension, (_, value) => value)
}

internal fn Curve.map(self, operation: pure fn(N) -> N) -> Curve<N> fails Problem {
  claim if succeeds {
    result.bins == @bins
      and every i, value in @values { identical(result.values[i], operation(value)) }
  } else {
    fails :overflow and any value in @values { not operation(value).is_finite() }
  }

  Curve.computed(@bins, @values.map(operation))
}

// Multiplies the two curves, over this one's range.
internal fn Curve.product(self, other: Curve<N>, extension: Extension?) -> Curve<N> fails Problem {
  claim (fails :uncovered(_, _)) == not other.reaches(@range(), extension)
  claim if fails {
    fails :uncovered(_, _) or (fails :overflow and not N.is_exact())
  }

  claim if succeeds { result.is_product(self, other, extension) }

  // Shares of amounts can't overflow, or be more than the amounts.
  claim if @values.all(value => is_amount(value)) and other.values.all(value => is_share(value)) {
    if succeeds { result.is_under(self) } else { fails :uncovered(_, _) }
  }

  @combine(other, extension, (a, b) => a.mul(b))
}

// Returns the size of each value, on the bins that a product with the other curve has.
internal fn Curve.sizes(self, other: Curve<N>) -> Curve<N> fails Problem {
  claim if other.reaches(@range(), none) { succeeds } else { fails :uncovered(_, _) }
  claim if succeeds { is_magnitude(result, self) }

  @combine(other, none, (value, _) => magnitude(value))
}

// Returns this curve, but zero wherever the other is. Unlike a product, this can't underflow.
internal fn Curve.masked_by(self, other: Curve<N>, extension: Extension?) -> Curve<N>
    fails Problem {
  claim if other.reaches(@range(), extension) { succeeds } else { fails :uncovered(_, _) }

  @combine(other, extension, (value, mask) => if mask.is_zero() { N.zero() } else { value })
}

// Applies `operation` to the two curves' values at every wavelength in this curve's range.
// It's inline so that a caller's proof sees the calls of its own operation.
internal inline fn Curve.combine(
  self,
  other: Curve<N>,
  extension: Extension?,
  operation: pure fn(N, N) -> N,
) -> Curve<N> fails Problem {
  alignment = align(@bins, other, extension)
  values = alignment.pieces.map(
    piece => operation(@values[piece.own], other.extended_value(piece.other, extension))
  )
  Curve.computed(alignment.bins, values)
}

// Lines a curve up with some bins, or refuses if that would take a guess about it.
fn align<N: Sample>(bins: Bins, other: Curve<N>, extension: Extension?) -> Alignment fails Problem {
  claim if extension is none and not other.range().covers(bins.range()) {
    fails :uncovered(_, _)
  } else {
    succeeds
  }

  claim if succeeds {
    result.bins.range() == bins.range() and result.pieces.size == result.bins.count()
  }

  claim if succeeds {
    every wavelength: F64 {
      if result.bins.find(wavelength) is some(i) {
        bins.find(wavelength) == result.pieces[i].own
          and (wavelength == bins.range().high
            or other.bins.is_in(result.pieces[i].other, wavelength))
      }
    }
  }

  other.check_reaches(bins.range(), extension)
  bins.align(other.bins)
}

// The same as `combine`, for three curves.
internal inline fn Curve.combine_three(
  self,
  second: Curve<N>,
  third: Curve<N>,
  extension: Extension?,
  operation: pure fn(N, N, N) -> N fails Problem,
) -> Curve<N> fails Problem {
  inner = align(@bins, second, extension)
  outer = align(inner.bins, third, extension)
  values = outer.pieces.map(piece => {
    whole = inner.pieces[piece.own]
    operation(
      @values[whole.own],
      second.extended_value(whole.other, extension),
      third.extended_value(piece.other, extension),
    )
  })

  Curve.computed(outer.bins, values)
}

// Returns a bin's value, or the extension's if the index is past either end.
fn Curve.extended_value(self, index: Int, extension: Extension?) -> N {
  claim if @values.all(value => is_share(value)) {
    N.zero().never_exceeds(result) and result.never_exceeds(N.one())
  }

  claim every wavelength: F64 {
    if @bins.is_in(index, wavelength) { identical(result, @level(wavelength, extension)) }
  }

  if 0 <= index < @values.size { return @values[index] }
  match extension else panic("a curve with no extension was checked to cover the range") {
    :zero => N.zero()
    :nearest => @values[if index < 0 { 0 } else { @values.size - 1 }]
  }
}

internal fn exactly<N: Sample>(number: F64) -> N {
  N.from_float(number) else panic("edges and values are finite")
}

// Rounds each value to the nearest float.
pub fn Curve.to_floats(self) -> Curve<F64> fails Problem {
  claim if succeeds {
    result.bins == @bins
      and every i, value in @values { identical(value.to_float(), some(result.values[i])) }
  }

  Curve.computed(@bins, @values.map(value => value.to_float() else fail Problem.overflow))
}

// Reads each value as the decimal that it prints as, so 0.1 becomes exactly 1/10.
pub fn Curve.from_floats(curve: Curve<F64>) -> Curve<N> {
  Curve { bins: curve.bins, values: curve.values.map(value => exactly<N>(value)) }
}

// The value just above a wavelength, once the curve has been extended.
internal spec fn Curve.level(self, wavelength: F64, extension: Extension?) -> N {
  if wavelength < @range().high and @at(wavelength) is some(value) { return value }
  if extension != :nearest { return N.zero() }
  if wavelength < @range().low { @values[0] } else { @values[@values.size - 1] }
}

// Whether the curve is known all across a range, or the caller has said how to extend it.
internal spec fn Curve.reaches(self, range: Range, extension: Extension?) -> Bool {
  extension is not none or (@range().low <= range.low and range.high <= @range().high)
}

// Whether this curve is `source`, cropped or extended to a range.
internal spec fn Curve.is_fitted(
  self,
  source: Curve<N>,
  range: Range,
  extension: Extension?,
) -> Bool {
  @range() == range and every wavelength: F64 {
    if range.low <= wavelength < range.high {
      identical(@level(wavelength, none), source.level(wavelength, extension))
    }
  }
}

// Whether this curve is `first` times `second`, all across the first's range.
internal spec fn Curve.is_product(
  self,
  first: Curve<N>,
  second: Curve<N>,
  extension: Extension?,
) -> Bool {
  @range() == first.range() and every wavelength: F64 {
    if @range().low <= wavelength < @range().high {
      identical(
        @level(wavelength, none),
        first.level(wavelength, none).mul(second.level(wavelength, extension)),
      )
    }
  }
}

internal spec fn is_magnitude<N: Sample>(sizes: Curve<N>, curve: Curve<N>) -> Bool {
  opaque
  sizes.range() == curve.range() and every wavelength: F64 {
    if curve.range().low <= wavelength < curve.range().high {
      identical(sizes.level(wavelength, none), magnitude(curve.level(wavelength, none)))
    }
  }
}

internal spec fn Curve.is_under(self, other: Curve<N>) -> Bool {
  every wavelength: F64 {
    if @range().low <= wavelength < @range().high {
      @level(wavelength, none).never_exceeds(other.level(wavelength, none))
    }
  }
}

// Whether every value is from 0 to 1.
internal spec fn Curve.is_passive(self) -> Bool {
  every value in @values {
    N.zero().never_exceeds(value) and value.never_exceeds(N.one())
  }
}
