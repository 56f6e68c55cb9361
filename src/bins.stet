// Ranges of wavelength, and the bins that they're cut into. Wavelengths are in nanometers.

part alignment

import ./fraction { Fraction }
import ./problem { Problem }

pub type Range { pub readonly low: F64, pub readonly high: F64 }
  claim is_wavelength(@low) and is_wavelength(@high) and @low < @high

pub Range is Equal

Range is Shown {
  fn text(self) -> Text { "{@low} to {@high} nm" }
}

fn is_wavelength(number: F64) -> Bool { number >= 0 and number.is_finite() }

pub fn Range.new(low: F64, high: F64) -> Range fails Problem { Bins([low, high]).range() }

pub fn Range.has(self, wavelength: F64) -> Bool { @low <= wavelength <= @high }

pub fn Range.covers(self, other: Range) -> Bool {
  claim result == (@has(other.low) and @has(other.high))

  @low <= other.low and other.high <= @high
}

// Returns the smallest range that covers both.
pub fn Range.spanning(self, other: Range) -> Range {
  claim every range in [self, other] { result.low <= range.low and range.high <= result.high }
  claim any range in [self, other] { result.low == range.low }
  claim any range in [self, other] { result.high == range.high }

  Range { low: min(@low, other.low), high: max(@high, other.high) }
}

// Bins that lie side by side, and may differ in width. Bin i runs from edges[i] up to edges[i + 1].
// An edge belongs to the bin above it, apart from the last, which belongs to the last bin.
pub type Bins { pub readonly edges: List<F64> }
  claim @edges.size >= 2
  claim every edge in @edges { is_wavelength(edge) }
  claim every j in 0..@edges.size {
    every i in 0..j { @edges[i] < @edges[j] }
  }

pub Bins is Equal

pub fn Bins.new(edges: [F64]) -> Bins fails Problem {
  claim succeeds
    == (edges.size >= 2
      and (every edge in edges { 0 <= edge <= F64.max_value() })
      and every i in 1..edges.size { edges[i - 1] < edges[i] })
  claim if succeeds { identical(result.edges, edges) }

  check_rising(edges)
  Bins { edges }
}

pub fn Bins.single(range: Range) -> Bins { Bins { edges: [range.low, range.high] } }

// Cuts a range into `count` bins of equal width.
pub fn Bins.even(low: F64, high: F64, count: Int) -> Bins fails Problem {
  check_rising([low, high])
  if count < 1 { fail :no_bins }

  start = as_written(low)
  width = as_written(high).sub(start).div(Fraction(count))
  Bins(
    List.filled_by(count, i => nearest_edge(start.add(width.mul(Fraction.from_int(i))))) + [high]
  )
}

// Returns a bin for each wavelength that was sampled, which reaches halfway to its neighbors. The
// outer bins stop at the first and last wavelengths, since nothing was measured beyond those.
pub fn Bins.around(wavelengths: [F64]) -> Bins fails Problem {
  check_rising(wavelengths)
  last = wavelengths.size - 1
  halves = wavelengths.map(wavelength => as_written(wavelength).div(Fraction.from_int(2)))
  middles = List.filled_by(last, i => nearest_edge(halves[i].add(halves[i + 1])))
  Bins([wavelengths[0]] + middles + [wavelengths[last]])
}

// Edges are worked out from the decimals that the caller wrote, and rounded once. In floats, the
// edge that's meant to be 508.2 can come out just above it, which puts 508.2 in the wrong bin.
fn as_written(wavelength: F64) -> Fraction {
  Fraction.from_float(wavelength) else panic("a wavelength is finite")
}

fn nearest_edge(wavelength: Fraction) -> F64 {
  wavelength.to_float() else panic("an edge lies between two finite wavelengths")
}

fn check_rising(wavelengths: [F64]) fails Problem {
  if wavelengths.size < 2 { fail :no_bins }
  for i, wavelength in wavelengths {
    if not is_wavelength(wavelength) { fail :bad_wavelength(wavelength) }
    if i > 0 and wavelength <= wavelengths[i - 1] { fail :out_of_order(wavelength) }
  }
}

pub fn Bins.count(self) -> Int { @edges.size - 1 }

pub fn Bins.range(self) -> Range { Range { low: @edges[0], high: @edges[@count()] } }

pub fn Bins.bin(self, index: Int) -> Range {
  require 0 <= index < @count()

  Range { low: @edges[index], high: @edges[index + 1] }
}

// Returns the index of the bin that holds a wavelength, or none if it's outside the range.
pub fn Bins.find(self, wavelength: F64) -> Int? {
  claim (result is not none) == @range().has(wavelength)
  claim if result is some(index) { @holds(index, wavelength) }

  if not @range().has(wavelength) { return none }
  @edges[..@count()].partition_point(edge => edge <= wavelength) - 1
}

pub spec fn Bins.holds(self, index: Int, wavelength: F64) -> Bool {
  0 <= index < @count()
    and @edges[index] <= wavelength <= @edges[index + 1]
    and (wavelength < @edges[index + 1] or index == @count() - 1)
}
