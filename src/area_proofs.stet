// Why the area of exact samples is exact, and rebinning keeps it. Nothing here is compiled.

part of curve

proof fn bins_add_up<N: Sample>(curve: Curve<N>, areas: [N]) {
  require areas.size <= curve.values.size
  require every i, area in areas {
    area.exact()
      == curve.values[i].exact().times(distance(curve.bins.edges[i], curve.bins.edges[i + 1]))
  }

  decreases areas.size

  claim exact_sum(areas) == curve.area_of_first(areas.size)

  if areas.size > 0 { bins_add_up(curve, areas[..areas.size - 1]) }
}

// Whether these are the area and the width of each piece that the curve has been cut into.
spec fn Curve.is_cut(self, alignment: Alignment, areas: [N], widths: [N]) -> Bool {
  opaque
  count = alignment.bins.count()
  alignment.pieces.size == count
    and areas.size == count
    and widths.size == count
    and every i, piece in alignment.pieces {
      (low, high) = (alignment.bins.edges[i], alignment.bins.edges[i + 1])
      0 <= piece.other < @values.size
        and @bins.encloses(piece.other, low, high)
        and widths[i].exact() == distance(low, high)
        and areas[i].exact() == @values[piece.other].exact().times(distance(low, high))
    }
}

proof fn pieces_add_up<N: Sample>(
  curve: Curve<N>,
  alignment: Alignment,
  areas: [N],
  widths: [N],
  start: Int,
  end: Int,
) {
  require curve.is_cut(alignment, areas, widths), 0 <= start <= end <= alignment.bins.count()
  require end <= areas.size, end <= widths.size
  decreases end

  spec cuts = alignment.bins.edges

  claim exact_sum(areas[start..end]) == curve.area_between(cuts[start], cuts[end])
  claim exact_sum(widths[start..end]) == distance(cuts[start], cuts[end])

  if start == end {
    zero_laws(curve.area_below(cuts[start]))
    zero_laws(decimal(cuts[start]))
  } else {
    pieces_add_up(curve, alignment, areas, widths, start, end - 1)
    area_grows(curve, alignment.pieces[end - 1].other, cuts[start], cuts[end - 1], cuts[end])
  }
}

proof fn mean_of_pieces<N: Sample>(
  curve: Curve<N>,
  alignment: Alignment,
  areas: [N],
  widths: [N],
  start: Int,
  end: Int,
  mean: N,
) {
  require curve.is_cut(alignment, areas, widths), 0 <= start < end <= alignment.bins.count()
  require end <= areas.size, end <= widths.size
  require if end == start + 1 {
    mean.exact().times(widths[start].exact()) == areas[start].exact()
  } else {
    mean.exact().times(exact_sum(widths[start..end])) == exact_sum(areas[start..end])
  }

  claim curve.has_mean(mean, alignment.bins.edges[start], alignment.bins.edges[end])

  pieces_add_up(curve, alignment, areas, widths, start, end)
  zero_laws(areas[start].exact())
  zero_laws(widths[start].exact())
}

proof fn equal_wavelengths<N: Sample>(curve: Curve<N>, first: F64, second: F64) {
  require first == second

  claim decimal(first) == decimal(second) and curve.area_below(first) == curve.area_below(second)

  equal_floats(first, second)
}

// A bin's top edge belongs to the next bin, but gives the same area either way.
proof fn area_in_bin<N: Sample>(curve: Curve<N>, index: Int, wavelength: F64) {
  require 0 <= index < curve.values.size
  require curve.bins.edges[index] <= wavelength <= curve.bins.edges[index + 1]

  claim curve.area_below(wavelength) == curve.area_of_first(index)
    .plus(curve.values[index].exact().times(distance(curve.bins.edges[index], wavelength)))

  unfold curve.area_below(wavelength)
  if wavelength == curve.bins.edges[index + 1] and index + 1 < curve.values.size {
    prove curve.bins.find(wavelength) == index + 1
    zero_laws(decimal(wavelength))
    zero_laws(curve.values[index + 1].exact())
    zero_laws(curve.area_of_first(index + 1))
  }
}

proof fn area_grows<N: Sample>(curve: Curve<N>, index: Int, start: F64, from: F64, to: F64) {
  require 0 <= index < curve.values.size
  require curve.bins.edges[index] <= from <= to <= curve.bins.edges[index + 1]

  spec value = curve.values[index].exact()
  spec added = value.times(distance(from, to))

  claim curve.area_between(start, from).plus(added) == curve.area_between(start, to)
  claim distance(start, from).plus(distance(from, to)) == distance(start, to)

  edge = curve.bins.edges[index]
  area_in_bin(curve, index, from)
  area_in_bin(curve, index, to)
  gaps_add_up(decimal(edge), decimal(from), decimal(to))
  times_distributes(value, distance(edge, from), distance(from, to))
  plus_regroups(curve.area_of_first(index), value.times(distance(edge, from)), added)

  // The curve is level from `from` to `to`, so that stretch adds its value times its width.
  prove curve.area_below(to) == curve.area_below(from).plus(added)
  minus_undoes_plus(curve.area_below(from), added)
  gaps_add_up(curve.area_below(start), curve.area_below(from), curve.area_below(to))
  gaps_add_up(decimal(start), decimal(from), decimal(to))
}

proof fn shares_add_up<N: Sample>(curve: Curve<N>, source: Curve<N>, count: Int) {
  require curve.range() == source.range(), curve.has_shares_of(source)
  require 0 <= count <= curve.values.size
  decreases count

  spec end = curve.bins.edges[count]

  claim curve.area_of_first(count) == source.area_below(end)
  claim if count == curve.values.size { curve.exact_area() == source.exact_area() }

  if count == 0 {
    area_in_bin(source, 0, end)
    equal_floats(end, source.bins.edges[0])
    zero_laws(decimal(end))
    zero_laws(source.values[0].exact())
    zero_laws(ratio(0, 1))
  } else {
    shares_add_up(curve, source, count - 1)
    minus_undoes_plus(source.area_below(curve.bins.edges[count - 1]), source.area_below(end))
  }

  if count == curve.values.size { area_in_bin(source, source.values.size - 1, end) }
}
