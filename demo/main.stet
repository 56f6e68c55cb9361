// A shop mixes a touch-up paint that matches a taupe wall under its fluorescent tubes. Will it
// still match at home? The curves here are simple stand-ins for measured ones.

import spectra { Curve, Filter, Light, Observer, Pigment }

// The paints match if no kind of cone sees a gap of more than 1% of white.
const tolerance = 0.01

// Samples a formula from 380 to 780 nm. The curves below use different steps, as instruments do.
fn sampled(step: Int, value_at: fn(F64) -> F64) -> Curve {
  var samples = List<(F64, F64)>()
  for nm in 380..=780 by step { samples.push((F64(nm), value_at(F64(nm)))) }
  Curve.from_samples(samples)
}

fn bell(nm: F64, peak: F64, width: F64) -> F64 { (-0.5 * ((nm - peak) / width).powi(2)).exp() }

fn cone(peak: F64, width: F64) -> Curve { sampled(5, nm => bell(nm, peak, width)) }

// Planck's law, scaled to 1 at 560 nm.
fn glowing(kelvin: F64) -> Light {
  scale = 14_388_000 / kelvin
  Light(sampled(20, nm => (560 / nm).powi(5) * (scale / 560).expm1() / (scale / nm).expm1()))
}

fn fluorescent_tube() -> Light {
  Light(sampled(2, nm => 0.05 + bell(nm, 436, 8) + 1.6 * bell(nm, 545, 8) + 1.4 * bell(nm, 611, 8)))
}

fn colorant(peak: F64, width: F64, strength: F64) -> Pigment {
  Pigment(sampled(10, nm => strength * bell(nm, peak, width)), sampled(400, _ => 0.1))
}

fn main() {
  eye = Observer([cone(570, 48), cone(542, 40), cone(445, 24)])

  white = Pigment(sampled(400, _ => 0), sampled(400, _ => 1))
  umber = colorant(380, 250, 2)
  (cyan, magenta, yellow) = (colorant(640, 40, 4), colorant(540, 25, 4), colorant(430, 35, 4))
  wall = Pigment.blend([(white, 80), (umber, 20)]).opaque()
  touch_up = Pigment.blend([(white, 80), (cyan, 8.4), (magenta, 8.5), (yellow, 10.6)]).opaque()

  (shop, daylight) = (fluorescent_tube(), glowing(6500))
  bronze_glass = Filter(sampled(25, nm => 0.9 - 0.5 * bell(nm, 400, 90)))
  places = [
    ("the shop, dimmed", shop.scaled(0.2)),
    ("the shop, by its door", shop.plus(daylight.scaled(0.05))),
    ("daylight", daylight),
    ("behind thick bronze glass", daylight.through(bronze_glass.at_thickness(2.5))),
    ("a tungsten bulb", glowing(2700)),
  ]

  Console.print("Responses of the long, medium and short cones in the shop:")
  for (name, paint) in [("wall", wall), ("touch-up", touch_up)] {
    responses = eye.surface_response(paint, shop).map(response => response.to_fixed(1))
    Console.print("  {name.pad_end(10)}{responses.join("  ")}")
  }

  drifts = eye.drifts(wall, touch_up, shop, places.map(place => place.1), tolerance)
  Console.print("The paints drift apart under {drifts.size} of {places.size} other lights:")
  for drift in drifts {
    Console.print("  {places[drift.light].0.pad_end(27)}{(100 * drift.difference).to_fixed(2)}%")
  }
}
