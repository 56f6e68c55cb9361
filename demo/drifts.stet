import spectra { Bins, Curve, Light, Observer, Surface }

fn main() {
  // An eye with two channels, from tables of (nanometers, sensitivity).
  eye = Observer([
    Curve.from_samples([(400, 1.0), (700, 0.0)]),
    Curve.from_samples([(400, 0.0), (700, 1.0)]),
  ])

  // Two paints, as the share of the light that each reflects.
  quarters = Bins.even(400, 700, 4)
  wall = Surface(Curve.flat(eye.range(), 0.5))
  patch = Surface(Curve(quarters, [0.5, 0.5, 0.25, 0.75]))

  // They look the same in the shop.
  shop = Light(Curve.flat(eye.range(), 1.0))
  Console.print("wall: {eye.surface_response(wall, shop)}")
  Console.print("patch: {eye.surface_response(patch, shop)}")

  // Under which of these lights do they differ by more than 1%?
  names = ["a brighter shop", "sunset"]
  lights = [shop.scaled(2), Light(Curve(quarters, [0.5, 0.5, 1.0, 3.0]))]
  for drift in eye.drifts(wall, patch, shop, lights, tolerance: 0.01) {
    Console.print("{names[drift.light]} parts them by {drift.difference}")
  }
}
