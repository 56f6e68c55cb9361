// The area under a curve, which for a light is its energy, and rebinning, which keeps it.

part of curve

// Returns the sum of each bin's value times its width.
pub fn Curve.area(self) -> N fails Problem {
  claim if succeeds { result.is_finite() } else { fails :overflow }
  claim if N.is_exact() { succeeds and result.exact() == @exact_area() }

  var total = N.zero()
  for i, value in @values { total = total.add(value.mul(width<N>(@bins.bin(i)))) }

  finite(total)
}

// Returns the area of a curve that was worked out from `unrounded` curves of N. Each bin keeps the
// width that it has in N. `area` would take the gap between its edges' decimals, which for a narrow
// bin isn't the width that its energy was spread over.
internal fn unrounded_area<N: Sample>(curve: Curve<Fraction>) -> Fraction {
  var total = Fraction(0)
  for i, value in curve.values {
    total = total.add(value.mul(as_fraction(width<N>(curve.bins.bin(i)))))
  }

  total
}

// Moves the curve to other bins, and keeps its area. Each new bin gets the curve's mean over it.
// The bins have to span the same range, since fewer wavelengths would lose some of the area, and
// more would be a guess.
pub fn Curve.rebinned(self, bins: Bins) -> Curve<N> fails Problem {
  claim (fails :different_range(_, _)) == (bins.range() != @range())
  claim if N.is_exact() and bins.range() == @range() { succeeds }
  claim if succeeds { result.is_rebinned(self, bins) }

  if bins.range() != @range() { fail :different_range(bins.range(), @range()) }

  // Widths are added up alongside the areas, so that both round alike, and a mean of floats that
  // are at most 1 can't come out above 1.
  var areas = List.filled(bins.count(), N.zero()), widths = List.filled(bins.count(), N.zero())
  alignment = bins.align(@bins)
  spec cuts = alignment.bins.edges
  proof if N.is_exact() { nothing_gathered(self, bins, areas, widths, cuts[0]) }
  for i, piece in alignment.pieces {
    invariant areas.size == bins.count() and widths.size == bins.count()
    invariant if N.is_exact() { @is_gathered(bins, areas, widths, cuts[i]) }

    spec before = (areas, widths)
    piece_width = width<N>(alignment.bins.bin(i))
    areas[piece.own] = areas[piece.own].add(@values[piece.other].mul(piece_width))
    widths[piece.own] = finite(widths[piece.own].add(piece_width))
    proof if N.is_exact() {
      piece_gathered(self, bins, piece, cuts[i], cuts[i + 1], before, (areas, widths))
    }
  }

  rebinned = Curve.computed(bins, List.filled_by(bins.count(), i => areas[i].div(widths[i])))
  proof if N.is_exact() {
    all_gathered(self, rebinned, areas, widths, cuts[cuts.size - 1])
  }

  rebinned
}

// Divides each value by the width of its bin.
internal fn Curve.per_nanometer(self) -> Curve<N> fails Problem {
  Curve.computed(@bins, List.filled_by(@values.size, i => @values[i].div(width<N>(@bins.bin(i)))))
}

// The ends are converted before they're subtracted, so that for fractions the widths of a range's
// pieces add up to exactly its own.
internal fn width<N: Sample>(range: Range) -> N {
  claim if N.is_exact() { result.exact() == distance(range.low, range.high) }

  exactly<N>(range.high).sub(exactly<N>(range.low))
}

internal spec fn Curve.has_area(self, area: N) -> Bool {
  @area() returns own and identical(own, area)
}

// What area means, for samples that are exact.
internal spec fn Curve.exact_area(self) -> Ratio { @area_of_first(@values.size) }

spec fn Curve.area_of_first(self, count: Int) -> Ratio {
  require 0 <= count <= @values.size

  if count == 0 { return ratio(0, 1) }
  last = count - 1
  @area_of_first(last)
    .plus(@values[last].exact().times(distance(@bins.edges[last], @bins.edges[count])))
}

spec fn distance(low: F64, high: F64) -> Ratio { decimal(high).minus(decimal(low)) }

// The area from the curve's low end up to a wavelength.
spec fn Curve.area_below(self, wavelength: F64) -> Ratio {
  opaque
  index = @bins.find(wavelength) else return ratio(0, 1)
  @area_of_first(index).plus(@values[index].exact().times(distance(@bins.edges[index], wavelength)))
}

spec fn Curve.area_between(self, low: F64, high: F64) -> Ratio {
  @area_below(high).minus(@area_below(low))
}

// Whether this curve is `source` on other bins. If the samples are exact, no area is lost or gained
// in all, and none has moved from one bin to another.
internal spec fn Curve.is_rebinned(self, source: Curve<N>, bins: Bins) -> Bool {
  @bins == bins
    and if N.is_exact() {
      @exact_area() == source.exact_area() and @has_shares_of(source)
    }
}

spec fn Curve.has_shares_of(self, source: Curve<N>) -> Bool {
  every i, value in @values {
    (low, high) = (@bins.edges[i], @bins.edges[i + 1])
    value.exact().times(distance(low, high)) == source.area_between(low, high)
  }
}
