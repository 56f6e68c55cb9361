// Exact curves whose values are all long, as they are once a response has gone into them. These
// tests run out of time if each bin costs as much as reducing a long fraction.

import big { Integer }
import spectra { Bins, Curve, Fraction, Light, Observer, Surface }

const pixels = 2000

// About a half, with some 30,000 digits on each side.
fn long_share() -> Fraction {
  Fraction.from_integers(Integer.from_int(3).pow(63_764), Integer.from_int(7).pow(36_000))
}

// Returns a curve on uneven bins, with a value of zero in some of them.
fn uneven(count: Int) -> Curve<Fraction> {
  edges = List.filled_by(count + 1, i => 400 + F64(150 * i * (count + i)) / F64(count * count))
  Curve(Bins(edges), List.filled_by(count, i => Fraction((i + count) % 5, 11 + i % 13)))
}

fn times(curve: Curve<Fraction>, factor: Fraction) -> Curve<Fraction> {
  Light(curve).scaled(factor).density
}

fn response(curves: [Curve<Fraction>]) -> Fraction {
  Observer([curves[0]]).surface_response(Surface(curves[1]), Light(curves[2]))[0]
}

test "a long factor in the eye, the paint or the light multiplies a response, in good time" {
  var curves = [uneven(41), uneven(3), uneven(pixels)]
  (factor, which) = (long_share(), each(0..3))
  expected = response(curves).mul(factor)
  curves[which] = times(curves[which], factor)
  expect response(curves) == expected
}

test "a long factor multiplies a rebinned light in good time, on coarser bins or finer" {
  (curve, factor) = (uneven(pixels), long_share())
  bins = Bins.even(400, 700, each(1, 30, pixels, 2 * pixels))
  expect times(curve, factor).rebinned(bins) == times(curve.rebinned(bins), factor)
}

test "a long light plus a short one has the energy of both, in good time" {
  (lamp, room, factor) = (Light(uneven(pixels)), Light(uneven(41)), long_share())
  expect lamp.scaled(factor).plus(room).energy() == lamp.energy().mul(factor).add(room.energy())
}

test "a difference is exact in good time, under a long light or from a long gray" {
  (eye, paint, lamp) = (Observer([uneven(41)]), Surface(uneven(3)), Light(uneven(pixels)))
  (mean, factor) = (eye.surface_response(paint, lamp)[0].div(eye.response(lamp)[0]), long_share())
  gray = Surface(Curve.flat(eye.range(), factor))
  expect eye.difference(gray, paint, lamp) == factor.sub(mean)

  black = Surface(Curve.flat(eye.range(), Fraction(0)))
  expect eye.difference(black, paint, lamp.scaled(factor)) == mean
}
