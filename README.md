# spectra
A Stet package that holds colors as curves over wavelength, so that mixing, layering and relighting follow the physics. You supply curves for lights, filters, surfaces, pigments and an observer, on any bins. It aligns and combines them, returns the observer's responses, and tells which lights make a matching pair drift apart.

Add it with `stet add DIR color/spectra`, where DIR is this folder.

```stet
import color/spectra { Bins, Curve, Light, Observer, Surface }

fn main() {
  // An eye with two channels, from tables of (nanometers, sensitivity).
  eye = Observer([
    Curve.from_samples([(400, 1.0), (700, 0.0)]),
    Curve.from_samples([(400, 0.0), (700, 1.0)]),
  ])

  quarters = Bins.even(400, 700, 4)
  wall = Surface(Curve.flat(eye.range(), 0.5))
  patch = Surface(Curve(quarters, [0.5, 0.5, 0.25, 0.75]))
  shop = Light(Curve.flat(eye.range(), 1.0))
  sunset = Light(Curve(quarters, [0.5, 0.5, 1.0, 3.0]))

  Console.print("{eye.surface_response(wall, shop)}")   // [75, 75]
  Console.print("{eye.surface_response(patch, shop)}")  // [75, 75]
  for drift in eye.drifts(wall, patch, shop, [shop.scaled(2), sunset], 0.01) {
    Console.print("light {drift.light}: {drift.difference}")  // light 1: 0.125
  }
}
```

[demo/main.stet](demo/main.stet) blends two paints that match in a shop, and takes them home. Run it with `stet run demo/main.stet`.

## Types
Each is its own type, so adding a filter to a light doesn't compile.

| Type | Made from | What it does |
|-|-|-|
| `Curve` | `Curve(bins, values)`, `from_samples(rows)`, `flat(range, value)` | `at`, `area`, `over`, `rebinned` |
| `Light` | a curve of energy per nanometer, or `from_energies(bins, totals)` | `plus`, `scaled`, `through`, `reflected_by`, `energy`, `over`, `rebinned` |
| `Filter` | a curve of transmittance, from 0 to 1 | `stacked`, `at_thickness`, `over`, `rebinned` |
| `Surface` | a curve of reflectance, from 0 to 1 | `over`, `rebinned` |
| `Pigment` | curves of absorption and scattering, `from_surface(surface)` or `blend(parts)` | `opaque` and `coat_on`, which give a Surface by the Kubelka-Munk model |
| `Observer` | a sensitivity curve for each channel | `response`, `surface_response`, `difference`, `drifts` |

A curve is level across each bin. Curves are combined by cutting each at the other's edges, so a narrow line is never smeared. Bad input fails with a `Problem`, which prints as a message.

## Ranges
A curve is unknown beyond its ends, and a call that needs it there fails with `:uncovered`. To go on, pass an extension as the last argument, as in `eye.response(lamp, :zero)`. `:zero` takes the curve to be zero there, and `:nearest` holds its value at the nearest end. To treat one curve differently from the others, or to crop it, first call `over`, as in `paint.over(eye.range(), :nearest)`.

## Exact fractions
A curve holds floats or `Fraction`s. With fractions nothing is rounded, so rebinning keeps energy exactly.

```stet
import color/spectra { Bins, Fraction, Light }

fn main() {
  lamp = Light.from_energies(Bins([400, 500.1, 700]), [Fraction(1, 3), Fraction(1, 7)])
  Console.print("{lamp.rebinned(Bins.even(400, 700, 11)).energy()}")  // 10/21
}
```

Thickness and pigments need roots, so they give floats. `curve.to_floats()` and `Curve<Fraction>.from_floats(curve)` convert. A surface's response in three channels of 80 bins takes about 10 µs with floats, and 400 µs with fractions.

## How sure it is
**Proved,** for floats and for fractions, of every call that returns:
- Light that has passed a filter or left a surface is no brighter than before, at any wavelength.
- A response is refused as uncovered exactly when a curve falls short of one of the observer's channels and no extension was given.
- A sum of lights, or a stack of filters, spans both ranges, and has the sum or the product of the two values at every wavelength below the top of that span.
- `drifts` lists a light exactly when `difference` is above the tolerance there. The difference itself is only tested.
- The formula for an opaque coat gives a reflectance from 0 to 1.

**Checked whenever a value is made:** no light or pigment is negative, and every filter and surface is from 0 to 1, including one that was stacked, thickened or rebinned. The first proof relies on that.

**Only tested,** on examples and generated curves:
- Rebinning keeps energy: exactly for fractions, and to within rounding for floats.
- The values of responses and differences, against plain sums over wavelength.
- The values for thickness, blends and coats, against the Beer-Lambert law and the Kubelka-Munk equations.
