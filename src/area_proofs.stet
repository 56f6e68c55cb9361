// Why rebinning exact samples keeps their area. Nothing here is compiled.

part of curve

// Whether each new bin has the area and the width of its part that's below a wavelength.
spec fn Curve.is_gathered(self, bins: Bins, areas: [N], widths: [N], wavelength: F64) -> Bool {
  opaque
  areas.size == bins.count() and widths.size == bins.count() and every k in 0..bins.count() {
    (low, reached) = (bins.edges[k], nearest_in(bins, k, wavelength))
    areas[k].exact() == @area_between(low, reached) and widths[k].exact() == distance(low, reached)
  }
}

spec fn nearest_in(bins: Bins, index: Int, wavelength: F64) -> F64 {
  require 0 <= index < bins.count()

  if wavelength <= bins.edges[index] { return bins.edges[index] }
  if wavelength >= bins.edges[index + 1] { bins.edges[index + 1] } else { wavelength }
}

proof fn nothing_gathered<N: Sample>(
  curve: Curve<N>,
  bins: Bins,
  areas: [N],
  widths: [N],
  start: F64,
) {
  require start == bins.edges[0], areas.size == bins.count(), widths.size == bins.count()
  require every k in 0..bins.count() {
    areas[k].exact() == ratio(0, 1) and widths[k].exact() == ratio(0, 1)
  }

  claim curve.is_gathered(bins, areas, widths, start)

  prove every k in 0..bins.count() {
    edge = bins.edges[k]
    curve.area_between(edge, edge) == ratio(0, 1) and distance(edge, edge) == ratio(0, 1)
  } by {
    zero_laws(curve.area_below(bins.edges[k]))
    zero_laws(decimal(bins.edges[k]))
  }
}

// `before` and `after` are the areas and the widths.
proof fn piece_gathered<N: Sample>(
  curve: Curve<N>,
  bins: Bins,
  piece: Piece,
  from: F64,
  to: F64,
  before: (List<N>, List<N>),
  after: (List<N>, List<N>),
) {
  spec own = piece.own

  require 0 <= own < bins.count(), 0 <= piece.other < curve.values.size, from < to
  require bins.encloses(own, from, to), curve.bins.encloses(piece.other, from, to)
  require before.0.size == bins.count(), before.1.size == bins.count()
  require after.0.size == bins.count(), after.1.size == bins.count()
  require curve.is_gathered(bins, before.0, before.1, from)
  require after.0[own].exact()
    == before.0[own].exact().plus(curve.values[piece.other].exact().times(distance(from, to)))
  require after.1[own].exact() == before.1[own].exact().plus(distance(from, to))
  require every k in 0..bins.count() {
    k == own or (identical(after.0[k], before.0[k]) and identical(after.1[k], before.1[k]))
  }

  claim curve.is_gathered(bins, after.0, after.1, to)

  area_grows(
    curve,
    piece.other,
    bins.edges[own],
    nearest_in(bins, own, from),
    nearest_in(bins, own, to),
  )
  prove every k in 0..bins.count() {
    k == own or identical(nearest_in(bins, k, from), nearest_in(bins, k, to))
  }
}

proof fn all_gathered<N: Sample>(
  source: Curve<N>,
  curve: Curve<N>,
  areas: [N],
  widths: [N],
  end: F64,
) {
  require curve.range() == source.range(), end == curve.range().high
  require areas.size == curve.values.size, widths.size == curve.values.size
  require source.is_gathered(curve.bins, areas, widths, end)
  require every k, value in curve.values {
    value.exact().times(widths[k].exact()) == areas[k].exact()
  }

  claim curve.has_shares_of(source)
  claim curve.exact_area() == source.exact_area() by {
    shares_add_up(curve, source, curve.values.size)
  }
}

// A bin's top edge belongs to the next bin, but gives the same area either way.
proof fn area_in_bin<N: Sample>(curve: Curve<N>, index: Int, wavelength: F64) {
  require 0 <= index < curve.values.size
  require curve.bins.edges[index] <= wavelength <= curve.bins.edges[index + 1]

  claim curve.area_below(wavelength) == curve.area_of_first(index)
    .plus(curve.values[index].exact().times(distance(curve.bins.edges[index], wavelength)))

  unfold curve.area_below(wavelength)
  if wavelength == curve.bins.edges[index + 1] and index + 1 < curve.values.size {
    prove curve.bins.find(wavelength) == index + 1
    zero_laws(decimal(wavelength))
    zero_laws(curve.values[index + 1].exact())
    zero_laws(curve.area_of_first(index + 1))
  }
}

proof fn area_grows<N: Sample>(curve: Curve<N>, index: Int, start: F64, from: F64, to: F64) {
  require 0 <= index < curve.values.size
  require curve.bins.edges[index] <= from <= to <= curve.bins.edges[index + 1]

  spec value = curve.values[index].exact()
  spec added = value.times(distance(from, to))

  claim curve.area_between(start, from).plus(added) == curve.area_between(start, to)
  claim distance(start, from).plus(distance(from, to)) == distance(start, to)

  edge = curve.bins.edges[index]
  area_in_bin(curve, index, from)
  area_in_bin(curve, index, to)
  gaps_add_up(decimal(edge), decimal(from), decimal(to))
  times_distributes(value, distance(edge, from), distance(from, to))
  plus_regroups(curve.area_of_first(index), value.times(distance(edge, from)), added)

  // The curve is level from `from` to `to`, so that stretch adds its value times its width.
  prove curve.area_below(to) == curve.area_below(from).plus(added)
  minus_undoes_plus(curve.area_below(from), added)
  gaps_add_up(curve.area_below(start), curve.area_below(from), curve.area_below(to))
  gaps_add_up(decimal(start), decimal(from), decimal(to))
}

proof fn shares_add_up<N: Sample>(curve: Curve<N>, source: Curve<N>, count: Int) {
  require curve.range() == source.range(), curve.has_shares_of(source)
  require 0 <= count <= curve.values.size
  decreases count

  spec end = curve.bins.edges[count]

  claim curve.area_of_first(count) == source.area_below(end)
  claim if count == curve.values.size { curve.exact_area() == source.exact_area() }

  if count == 0 {
    area_in_bin(source, 0, end)
    equal_floats(end, source.bins.edges[0])
    zero_laws(decimal(end))
    zero_laws(source.values[0].exact())
    zero_laws(ratio(0, 1))
  } else {
    shares_add_up(curve, source, count - 1)
    minus_undoes_plus(source.area_below(curve.bins.edges[count - 1]), source.area_below(end))
  }

  if count == curve.values.size { area_in_bin(source, source.values.size - 1, end) }
}
