// Changing a glass's thickness, given the share of the light that gets past its faces.

import spectra { Bins, Curve, Filter, Fraction, Light, Range }
import /src/fixtures { as_share, even }

fn glass(values: [F64]) -> Filter { Filter(even<F64>(values)) }

fn in_fractions(filter: Filter) -> Filter<Fraction> {
  Filter(Curve<Fraction>.from_floats(filter.transmittance))
}

fn passes(filter: Filter, expected: [F64]) -> Bool {
  values = filter.transmittance.values
  values.size == expected.size
    and every i, value in values { value.is_near(expected[i], 1e-14 * expected[i]) }
}

test "a thicker glass absorbs more, and loses no more at its faces" {
  tinted = glass([0.92, 0.46, 0.23, 0])
  expect passes(tinted.at_thickness(2, reflection_factor: 0.92), [0.92, 0.23, 0.0575, 0])
  expect passes(in_fractions(tinted).at_thickness(2, 0.92), [0.92, 0.23, 0.0575, 0])
}

test "with no reflection factor, or one of 1, all of the loss is absorption" {
  tinted = glass([0.92, 0.46, 0.23, 0])
  doubled = tinted.at_thickness(2)
  expect passes(doubled, [0.8464, 0.2116, 0.0529, 0])
  expect tinted.at_thickness(2, 1) == doubled
  expect in_fractions(tinted).at_thickness(2) == doubled
  expect in_fractions(tinted).at_thickness(2, 1) == doubled
}

test "a ratio of 1 changes nothing, and a ratio of 0 leaves only the faces" {
  tinted = glass([0.92, 0.46, 0.23, 0])
  expect tinted.at_thickness(1, 0.92) == tinted
  expect tinted.at_thickness(0, 0.92) == glass([0.92, 0.92, 0.92, 0.92])
}

test "a ratio of 1 changes nothing in a glass of many bins" {
  count = each(401, 4096)
  values = List.filled_by(count, i => 0.1 + F64(i % 17) / 20)
  fine = Filter(Curve(Bins.even(380, 780, count), values))
  expect fine.at_thickness(1, 0.92) == fine
}

test "a ratio of 1 is never too thick, even for a glass that's above its reflection factor" {
  expect glass([0.93]).at_thickness(1, 0.92) == glass([0.93])
  expect glass([0.93]).at_thickness(10, 0.92) fails :too_thick(_)
}

fn to_six_places(filter: Filter) -> List<F64> {
  filter.transmittance.values.map(share => share.round_to(6))
}

test "a thicker glass needn't be a whole number of panes" {
  tinted = glass([0.92, 0.69, 0.46])
  expect to_six_places(tinted.at_thickness(2.5, 0.92)) == [0.92, 0.448168, 0.162635]
  expect to_six_places(tinted.at_thickness(2.5)) == [0.811838, 0.395478, 0.143514]
}

test "a thinner glass absorbs less" {
  expect passes(glass([0.9, 0.225, 0.009]).at_thickness(0.5, 0.9), [0.9, 0.45, 0.09])
}

test "a glass keeps its uneven bins" {
  bins = Bins([400, 500.1, 700])
  thick = Filter(Curve(bins, [0.728, 0.091])).at_thickness(3, 0.91)
  expect thick.transmittance.bins == bins
  expect passes(thick, [0.46592, 0.00091])
}

test "a thick pane is an ordinary filter, which doesn't remember its reflection factor" {
  pane = glass([0.92]).at_thickness(5, 0.92)
  expect pane == glass([0.92])
  expect Light(even<F64>([1])).through(pane).energy().is_near(276, 1e-12)
  expect passes(pane.stacked(pane), [0.8464])
  expect passes(pane.rebinned(Bins.even(400, 700, 2)), [0.92, 0.92])
  expect passes(pane.at_thickness(2), [0.8464])
}

test "a stack's reflection factor is the product of its panes' factors" {
  stack = glass([0.92]).stacked(glass([0.92]))
  expect stack.at_thickness(5, 0.8464).transmittance.values[0].round_to(6) == 0.8464
  expect stack.at_thickness(5, 0.92).transmittance.values[0].round_to(6) == 0.606355
}

test "a reflection factor has to be above 0 and at most 1" {
  factor = each(0.0, -0.5, 92.0, 1 + F64.epsilon(), F64.infinity(), F64.nan())
  expect glass([0.46]).at_thickness(each(0.0, 1.0, 2.0), factor) fails problem
    and problem is :bad_reflection_factor
    and "{problem}" == "a reflection factor has to be above 0 and at most 1"
}

test "a bad ratio is refused, whatever the reflection factor" {
  ratio = each(-1.0, F64.infinity(), F64.nan())
  expect glass([0.46]).at_thickness(ratio, each(0.92, 92.0)) fails :bad_amount
}

test "a glass that's above its reflection factor follows the formula until it would add light" {
  expect passes(glass([0.5, 0.125]).at_thickness(2, 0.25), [1, 0.0625])
  expect passes(glass([1]).at_thickness(0.5, 0.81), [0.9])
  expect glass([1, 0.93]).at_thickness(1, 0.92) == glass([1, 0.93])
  expect glass([1, 0.93]).at_thickness(0, 0.92) == glass([0.92, 0.92])

  noisy = glass([0.46, 0.93, 0.95])
  expect passes(noisy.at_thickness(2, 0.92), [0.23, 0.8649 / 0.92, 0.9025 / 0.92])
  expect noisy.at_thickness(5, 0.92) fails :too_thick(bin) and bin == Range(600, 700)
  expect noisy.at_thickness(each(10.0, 1e300), 0.92) fails problem
    and "{problem}"
      == "the filter is above its reflection factor from 500 to 600 nm, "
        + "so that thickness would add light"
}

test "the smallest floats neither overflow nor lose their digits" {
  least = 1.0.ldexp(-1074)
  expect passes(glass([1, 0.25, least, 0]).at_thickness(0.5, least), [
    1.0.ldexp(-537),
    1.0.ldexp(-538),
    least,
    0,
  ])
  expect passes(glass([4 * least]).at_thickness(536, least), [0.25])
  expect passes(glass([least]).at_thickness(0.5, 0.81), [0.9.ldexp(-537)])
  expect glass([least]).at_thickness(1e-300, 0.5) == glass([0.5])
  expect glass([0.25]).at_thickness(2, least) fails :too_thick(_)
}

type Thousandths = Int where 0 <= it <= 1000
type PositiveThousandths = Int where 1 <= it <= 1000
type Layers = Int where 0 <= it <= 12

test "a glass passes what its faces and its layers do in turn, unless that would add light" (
  measured: Thousandths,
  factor: PositiveThousandths,
  layers: Layers,
) {
  var exact = Fraction(factor, 1000)
  for _ in 0..layers { exact = exact.mul(Fraction(measured, factor)) }
  expected = try exact.to_float()

  pane = Filter(Curve.flat(Range(400, 700), Fraction(measured, 1000)))
  thick = pane.at_thickness(F64(layers), F64(factor) / 1000) catch :too_thick(_) {
    expect measured > factor and expected > 1 - 1e-14
    return
  }

  expect passes(thick, [expected])
}

type Amount = F64 where 0 <= it <= F64.max_value()
type Positive = F64 where 0 < it <= F64.max_value()

test "a reflection factor of 1 gives the plain power, to the last digit" (
  amount: Amount,
  ratio: Amount,
) {
  share = as_share(amount)
  expect glass([share]).at_thickness(ratio) == glass([share.pow(ratio)])
  expect glass([share]).at_thickness(ratio, 1) == glass([share.pow(ratio)])
}

test "a glass that passes just its reflection factor does so at every thickness" (
  amount: Positive,
  ratio: Amount,
) {
  factor = as_share(amount)
  clear = glass([factor])
  expect clear.at_thickness(ratio, factor) == clear
  expect in_fractions(clear).at_thickness(ratio, factor) == clear
}

test "a glass that isn't above its reflection factor stays so, and is never refused" (
  amounts: [Positive; 2],
  ratio: Amount,
) {
  shares = amounts.map(amount => as_share(amount))
  factor = max(shares[0], shares[1])
  expect glass(shares)
    .at_thickness(ratio, factor).transmittance.values
    .all(value => value <= factor)
}

type ShareHalvings = Int where 0 <= it <= 1064  // A thousandth that's halved more often is zero.
data Faint { start: PositiveThousandths, halvings: ShareHalvings }

fn Faint.share(self) -> F64 { (F64(@start) / 1000).ldexp(-@halvings) }

test "a thinner glass has that share of the absorbance, however little it or its faces pass" (
  measured: Faint,
  reflection_factor: Faint,
  thickness: Thousandths,
) {
  (share, factor, ratio) = (measured.share(), reflection_factor.share(), F64(thickness) / 1000)
  expected = (ratio * share.ln() + (1 - ratio) * factor.ln()).exp()
  thin = glass([share]).at_thickness(ratio, factor)
  expect thin.transmittance.values[0].is_near(expected, 1e-12 * expected + 1e-323)
}

test "rounding never has a slightly thinner glass refused" {
  for step in 1..1000 {
    for factor in [F64(step) / 1000, 1 - F64(step) * F64.epsilon() / 2] {
      expect passes(glass([1]).at_thickness(1.0.nextafter(0), factor), [1])
    }
  }
}
