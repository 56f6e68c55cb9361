// Why the area of exact samples is exact, and rebinning keeps it. Nothing here is compiled.

part of curve

proof fn bins_add_up<N: Sample>(curve: Curve<N>, widths: [N]) {
  require widths.size <= curve.values.size
  require every i in 0..widths.size {
    widths[i].exact() == distance(curve.bins.edges[i], curve.bins.edges[i + 1])
  }

  decreases widths.size

  claim exact_sum(curve.values[..widths.size], widths) == curve.area_of_first(widths.size)

  if widths.size > 0 { bins_add_up(curve, widths[..widths.size - 1]) }
}

// Whether these are the value and the width of each piece that the curve has been cut into.
spec fn Curve.is_cut(self, alignment: Alignment, values: [N], widths: [N]) -> Bool {
  opaque
  count = alignment.bins.count()
  alignment.pieces.size == count
    and values.size == count
    and widths.size == count
    and every i, piece in alignment.pieces {
      (low, high) = (alignment.bins.edges[i], alignment.bins.edges[i + 1])
      0 <= piece.other < @values.size
        and @bins.encloses(piece.other, low, high)
        and widths[i].exact() == distance(low, high)
        and values[i].exact() == @values[piece.other].exact()
    }
}

proof fn pieces_fill_bin<N: Sample>(
  curve: Curve<N>,
  alignment: Alignment,
  values: [N],
  widths: [N],
  start: Int,
  end: Int,
  bin: Range,
) {
  require curve.is_cut(alignment, values, widths), 0 <= start <= end <= alignment.bins.count()
  require end <= values.size, end <= widths.size
  require alignment.bins.edges[start] == bin.low, alignment.bins.edges[end] == bin.high

  claim exact_sum(values[start..end], widths[start..end]) == curve.area_between(bin.low, bin.high)
  claim exact_total(widths[start..end]) == distance(bin.low, bin.high)

  pieces_add_up(curve, alignment, values, widths, start, end)

  // The pieces begin and end where the bin does.
  equal_wavelengths(curve, alignment.bins.edges[start], bin.low)
  equal_wavelengths(curve, alignment.bins.edges[end], bin.high)
}

proof fn one_piece_is_its_mean<N: Sample>(values: [N], widths: [N]) {
  require values.size == 1, widths.size == 1

  claim is_mean(values[0], values, widths)

  zero_laws(widths[0].exact())
  zero_laws(values[0].exact().times(widths[0].exact()))
}

proof fn pieces_add_up<N: Sample>(
  curve: Curve<N>,
  alignment: Alignment,
  values: [N],
  widths: [N],
  start: Int,
  end: Int,
) {
  require curve.is_cut(alignment, values, widths), 0 <= start <= end <= alignment.bins.count()
  require end <= values.size, end <= widths.size
  decreases end

  spec cuts = alignment.bins.edges

  claim exact_sum(values[start..end], widths[start..end])
    == curve.area_between(cuts[start], cuts[end])
  claim exact_total(widths[start..end]) == distance(cuts[start], cuts[end])

  zero_laws(curve.area_below(cuts[start]))
  zero_laws(decimal(cuts[start]))
  if start < end {
    last = end - 1
    pieces_add_up(curve, alignment, values, widths, start, last)
    area_grows(curve, alignment.pieces[last].other, cuts[start], cuts[last], cuts[end])
  }
}

proof fn equal_wavelengths<N: Sample>(curve: Curve<N>, first: F64, second: F64) {
  require first == second

  claim decimal(first) == decimal(second) and curve.area_below(first) == curve.area_below(second)
}

// A bin's top edge belongs to the next bin, but gives the same area either way.
proof fn area_in_bin<N: Sample>(curve: Curve<N>, index: Int, wavelength: F64) {
  require 0 <= index < curve.values.size
  require curve.bins.edges[index] <= wavelength <= curve.bins.edges[index + 1]

  claim curve.area_below(wavelength) == curve.area_of_first(index)
    .plus(curve.values[index].exact().times(distance(curve.bins.edges[index], wavelength)))

  unfold curve.area_below(wavelength)
  if wavelength == curve.bins.edges[index + 1] and index + 1 < curve.values.size {
    prove curve.bins.find(wavelength) == index + 1
    zero_laws(decimal(wavelength))
    zero_laws(curve.values[index + 1].exact())
    zero_laws(curve.area_of_first(index + 1))
  }
}

proof fn area_grows<N: Sample>(curve: Curve<N>, index: Int, start: F64, from: F64, to: F64) {
  require 0 <= index < curve.values.size
  require curve.bins.edges[index] <= from <= to <= curve.bins.edges[index + 1]

  spec value = curve.values[index].exact()
  spec added = value.times(distance(from, to))

  claim curve.area_between(start, from).plus(added) == curve.area_between(start, to)
  claim distance(start, from).plus(distance(from, to)) == distance(start, to)

  edge = curve.bins.edges[index]
  area_in_bin(curve, index, from)
  area_in_bin(curve, index, to)
  gaps_add_up(decimal(edge), decimal(from), decimal(to))
  times_distributes(value, distance(edge, from), distance(from, to))
  plus_regroups(curve.area_of_first(index), value.times(distance(edge, from)), added)

  // The curve is level from `from` to `to`, so that stretch adds its value times its width.
  prove curve.area_below(to) == curve.area_below(from).plus(added)
  minus_undoes_plus(curve.area_below(from), added)
  gaps_add_up(curve.area_below(start), curve.area_below(from), curve.area_below(to))
  gaps_add_up(decimal(start), decimal(from), decimal(to))
}

proof fn shares_add_up<N: Sample>(curve: Curve<N>, source: Curve<N>, count: Int) {
  require curve.range() == source.range(), curve.has_shares_of(source)
  require 0 <= count <= curve.values.size
  decreases count

  spec end = curve.bins.edges[count]

  claim curve.area_of_first(count) == source.area_below(end)
  claim if count == curve.values.size { curve.exact_area() == source.exact_area() }

  if count == 0 {
    area_in_bin(source, 0, end)
    equal_floats(end, source.bins.edges[0])
    zero_laws(decimal(end))
    zero_laws(source.values[0].exact())
    zero_laws(ratio(0, 1))
  } else {
    shares_add_up(curve, source, count - 1)
    minus_undoes_plus(source.area_below(curve.bins.edges[count - 1]), source.area_below(end))
  }

  if count == curve.values.size { area_in_bin(source, source.values.size - 1, end) }
}
