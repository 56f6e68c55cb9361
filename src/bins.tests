test "even bins end exactly where they're asked to" {
  expect Bins.even(400, 700, 3).edges == [400.0, 500.0, 600.0, 700.0]
  expect Bins.even(380.1, 779.9, each(1..50)).range() == Range(380.1, 779.9)
}

test "even bins of a tenth of a nanometer begin on the tenths" {
  expect Bins.even(380, 780, 4000).find(508.2) == 1282
}

test "bins around samples don't reach past what was measured" {
  expect Bins.around([400, 410, 450]).edges == [400.0, 405.0, 430.0, 450.0]
  expect Bins.around([1e308, 1.5e308]).edges == [1e308, 1.25e308, 1.5e308]
}

type Places = Int where 0 <= it <= 6
type Gap = Int where 1 <= it <= 200

// The float that a caller gets by writing this decimal.
fn written(digits: Int, places: Int) -> F64 { F64.from_decimal(digits, -places) }

test "even bins have the edges that a caller would write" (
  start: u32,
  width: Gap,
  count: Gap,
  places: Places,
) {
  edges = List.filled_by(count + 1, i => written(Int(start) + i * width, places))
  expect Bins.even(edges[0], edges[count], count).edges == edges
}

test "bins around samples have the edges that a caller would write" (
  start: u32,
  gaps: [Gap; 2],
  places: Places,
) {
  (a, b, c) = (Int(start), Int(start) + gaps[0], Int(start) + gaps[0] + gaps[1])
  expect Bins.around([a, b, c].map(digits => written(digits, places))).edges
    == [a + a, a + b, b + c, c + c].map(twice => written(5 * twice, places + 1))
}

test "wavelengths have to be finite, rising and not negative" {
  expect Bins([400]) fails :no_bins
  expect Bins.around([]) fails :no_bins
  expect Bins.even(400, 700, each(0, -1)) fails :no_bins
  expect Bins([400, each(-1.0, F64.nan(), F64.infinity())]) fails :bad_wavelength(_)
  expect Bins.even(each(-0.001, F64.nan()), 700, 3) fails :bad_wavelength(_)
  expect Bins.even(700, 400, 3) fails :out_of_order(wavelength) and wavelength == 400
  expect Bins([400, 500, 500]) fails :out_of_order(_)
  expect Bins.around([400, 600, 590, 700]) fails :out_of_order(_)
  expect Range(700, 400) fails :out_of_order(_)
}

test "even bins are refused if two edges round to the same float" {
  expect Bins.even(532, 532.000000000001, 100) fails problem
    and "{problem}" == "the wavelength 532 isn't above the one before it"
}

test "an edge belongs to the bin above it, apart from the last" {
  bins = Bins([400, 500, 700])
  expect bins.find(each(400.0, 499.9)) == 0
  expect bins.find(each(500.0, 700.0)) == 1
  expect bins.find(each(399.9, 700.1, F64.nan())) is none
}

test "a range covers itself, and nothing that sticks out of it" {
  visible = Range(380, 780)
  expect visible.covers(visible) and visible.covers(Range(400, 700))
  expect not visible.covers(Range(379, 700)) and not visible.covers(Range(400, 781))
  expect Range(600, 780).spanning(Range(380, 400)) == visible
}

test "aligning cuts bins at the other side's edges, and leaves no empty piece" {
  alignment = Bins([400, 500, 700]).align(Bins([450, 500, 600]))
  expect alignment.bins == Bins([400, 450, 500, 600, 700])
  expect alignment.pieces.map(piece => piece.own) == [0, 0, 1, 1]
  expect alignment.pieces.map(piece => piece.other) == [-1, 0, 1, 2]
}
