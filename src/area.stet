// The area under a curve, which for a light is its energy, and rebinning, which keeps it.

part of curve

// Returns the sum of each bin's value times its width.
pub fn Curve.area(self) -> N fails Problem {
  claim if succeeds { result.is_finite() } else { fails :overflow }
  claim if N.is_exact() { succeeds and result.exact() == @exact_area() }

  widths = widths_of<N>(@bins)
  proof if N.is_exact() { bins_add_up(self, widths) }
  finite(N.weighted_sum(@values, widths))
}

// Moves the curve to other bins, and keeps its area. Each new bin gets the curve's mean over it.
// The bins have to span the same range, since fewer wavelengths would lose some of the area, and
// more would be a guess.
pub fn Curve.rebinned(self, bins: Bins) -> Curve<N> fails Problem {
  claim (fails :different_range(_, _)) == (bins.range() != @range())
  claim if N.is_exact() and bins.range() == @range() { succeeds }
  claim if succeeds { result.is_rebinned(self, bins) }

  if bins.range() != @range() { fail :different_range(bins.range(), @range()) }

  // Each piece lies in one old bin and one new one, so its area goes to just that new bin.
  alignment = bins.align(@bins)
  values = alignment.pieces.map(piece => @values[piece.other])
  widths = widths_of<N>(alignment.bins)
  prove if N.is_exact() { @is_cut(alignment, values, widths) }

  var means = List<N>(), start = 0
  means.reserve(bins.count())
  for i in 0..bins.count() {
    invariant means.size == i and alignment.bins.edges.get(start) == bins.edges[i]

    // Each new bin so far has the area that the curve has there.
    invariant if N.is_exact() {
      every k, mean in means { @has_mean(mean, bins.edges[k], bins.edges[k + 1]) }
    }

    end = alignment.end_of_bin(start)
    proof if N.is_exact() {
      pieces_fill_bin(self, alignment, values, widths, start, end, bins.bin(i))
    }

    means.push(mean_of_pieces(values[start..end], widths[start..end]))
    start = end
  }

  rebinned = Curve.computed(bins, means)
  proof if N.is_exact() { shares_add_up(rebinned, self, bins.count()) }
  rebinned
}

// Returns the one value that has the pieces' area over their whole width.
fn mean_of_pieces<N: Sample>(values: [N], widths: [N]) -> N fails Problem {
  require values.size == widths.size, not values.is_empty()

  claim if fails { fails :overflow }
  claim if N.is_exact() { succeeds and is_mean(result, values, widths) }

  // One piece is its own mean, with no rounding.
  if values.size == 1 {
    proof one_piece_is_its_mean(values, widths)
    return values[0]
  }

  // So are level pieces, which matters if they're so faint that their areas would underflow.
  last = values[values.size - 1]
  if last.is_tiny() and is_level(values) { return last }

  N.weighted_sum(values, widths).div(finite(total_of(widths)))
}

// Divides each value by the width of its bin.
internal fn Curve.per_nanometer(self) -> Curve<N> fails Problem {
  Curve.computed(@bins, List.filled_by(@values.size, i => @values[i].div(width<N>(@bins.bin(i)))))
}

internal fn widths_of<N: Sample>(bins: Bins) -> List<N> {
  List.filled_by(bins.count(), i => width<N>(bins.bin(i)))
}

// The ends are converted before they're subtracted, so that for fractions the widths of a range's
// pieces add up to exactly its own.
internal fn width<N: Sample>(range: Range) -> N {
  claim if N.is_exact() { result.exact() == distance(range.low, range.high) }

  exactly<N>(range.high).sub(exactly<N>(range.low))
}

internal spec fn Curve.has_area(self, area: N) -> Bool {
  @area() returns own and identical(own, area)
}

// What area means, for samples that are exact.
internal spec fn Curve.exact_area(self) -> Ratio { @area_of_first(@values.size) }

spec fn Curve.area_of_first(self, count: Int) -> Ratio {
  require 0 <= count <= @values.size

  if count == 0 { return ratio(0, 1) }
  last = count - 1
  @area_of_first(last)
    .plus(@values[last].exact().times(distance(@bins.edges[last], @bins.edges[count])))
}

spec fn distance(low: F64, high: F64) -> Ratio { decimal(high).minus(decimal(low)) }

// The area from the curve's low end up to a wavelength.
spec fn Curve.area_below(self, wavelength: F64) -> Ratio {
  opaque
  index = @bins.find(wavelength) else return ratio(0, 1)
  @area_of_first(index).plus(@values[index].exact().times(distance(@bins.edges[index], wavelength)))
}

spec fn Curve.area_between(self, low: F64, high: F64) -> Ratio {
  @area_below(high).minus(@area_below(low))
}

// Whether this curve is `source` on other bins. If the samples are exact, no area is lost or gained
// in all, and none has moved from one bin to another.
internal spec fn Curve.is_rebinned(self, source: Curve<N>, bins: Bins) -> Bool {
  @bins == bins
    and if N.is_exact() {
      @exact_area() == source.exact_area() and @has_shares_of(source)
    }
}

spec fn Curve.has_shares_of(self, source: Curve<N>) -> Bool {
  every i, value in @values { source.has_mean(value, @bins.edges[i], @bins.edges[i + 1]) }
}

spec fn Curve.has_mean(self, mean: N, low: F64, high: F64) -> Bool {
  mean.exact().times(distance(low, high)) == @area_between(low, high)
}

spec fn is_mean<N: Sample>(mean: N, values: [N], widths: [N]) -> Bool {
  values.size == widths.size
    and mean.exact().times(exact_total(widths)) == exact_sum(values, widths)
}
