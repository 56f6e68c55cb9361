# spectra
A Stet package that holds colors as curves over wavelength, so that mixing, layering and relighting follow the physics. You supply curves for lights, filters, surfaces, pigments and an observer, on any bins. It aligns and combines them, returns the observer's responses, and tells which lights make a matching pair drift apart.

Add it with `stet add DIR color/spectra`, where DIR is this folder.

```stet
import color/spectra { Bins, Curve, Light, Observer, Surface }

fn main() {
  // An eye with two channels, from tables of (nanometers, sensitivity).
  eye = Observer([
    Curve.from_samples([(400, 1.0), (700, 0.0)]),
    Curve.from_samples([(400, 0.0), (700, 1.0)]),
  ])

  quarters = Bins.even(400, 700, 4)
  wall = Surface(Curve.flat(eye.range(), 0.5))
  patch = Surface(Curve(quarters, [0.5, 0.5, 0.25, 0.75]))
  shop = Light(Curve.flat(eye.range(), 1.0))
  sunset = Light(Curve(quarters, [0.5, 0.5, 1.0, 3.0]))

  Console.print("{eye.surface_response(wall, shop)}")   // [75, 75]
  Console.print("{eye.surface_response(patch, shop)}")  // [75, 75]
  for drift in eye.drifts(wall, patch, shop, [shop.scaled(2), sunset], 0.01) {
    Console.print("light {drift.light}: {drift.difference}")  // light 1: 0.125
  }
}
```

[demo/main.stet](demo/main.stet) blends two paints that match in a shop, and takes them home. Run it with `stet run demo/main.stet`.

## Types
Each is its own type, so adding a filter to a light doesn't compile.

| Type | Made from | What it does |
|-|-|-|
| `Curve` | `Curve(bins, values)`, `from_samples(rows)`, `flat(range, value)` | `at`, `area`, `over`, `rebinned` |
| `Light` | a curve of energy per nanometer, or `from_energies(bins, totals)` | `plus`, `scaled`, `through`, `reflected_by`, `energy`, `over`, `rebinned` |
| `Filter` | a curve of transmittance, from 0 to 1 | `stacked`, `at_thickness`, `over`, `rebinned` |
| `Surface` | a curve of reflectance, from 0 to 1 | `over`, `rebinned` |
| `Pigment` | curves of absorption and scattering, `from_surface(surface)` or `blend(parts)` | `opaque` and `coat_on`, which give a Surface by the Kubelka-Munk model |
| `Observer` | a sensitivity curve for each channel | `response`, `surface_response`, `difference`, `drifts` |

A curve is level across each bin. Curves are combined by cutting each at the other's edges, so a narrow line is never smeared. Bad input fails with a `Problem`, which prints as a message.

## Ranges
A curve is unknown beyond its ends, and a call that needs it there fails with `:uncovered`. To go on, pass an extension as the last argument, as in `eye.response(lamp, :zero)`. `:zero` takes the curve to be zero there, and `:nearest` holds its value at the nearest end. To treat one curve differently from the others, or to crop it, first call `over`, as in `paint.over(eye.range(), :nearest)`.

## Exact fractions
A curve holds floats or `Fraction`s. With fractions no value is rounded, so rebinning keeps energy exactly. Edges are still floats, and each means the decimal that it prints as.

```stet
import color/spectra { Bins, Fraction, Light }

fn main() {
  lamp = Light.from_energies(Bins([400, 500.1, 700]), [Fraction(1, 3), Fraction(1, 7)])
  Console.print("{lamp.rebinned(Bins.even(400, 700, 11)).energy()}")  // 10/21
}
```

Thickness and pigments need roots, so they give floats. `curve.to_floats()` and `Curve<Fraction>.from_floats(curve)` convert. A surface's response in three channels of 80 bins takes about 10 µs with floats, and 400 µs with fractions. Exact answers can grow long: a response to 3,600 pixels of uneven width has some 30,000 digits, and takes 0.2 s.

## How sure it is
**Proved for fractions,** of every call that returns:
- Rebinning keeps energy exactly, in all and in each new bin. It's refused only if the ranges differ.
- An area, and so an energy or a response, is exactly the sum of each bin's value times its width.
- Scaling a light is refused only for a negative factor.
- A call that crops, adds, stacks or filters curves, or gives a response or a difference, is refused only if a curve falls short and no extension is given.

**Proved for floats and fractions,** of every call that returns:
- Light that has passed a filter or left a surface is no brighter than before, at any wavelength.
- A response or a difference is refused as uncovered exactly when a curve falls short of one of the observer's channels and no extension was given. `over`, sums, stacks, filtered light and coats are likewise refused exactly when they'd need a guess.
- `over` keeps a curve's own values, and extends it just as you said. A sum, a stack and filtered or reflected light have the sum or the product of the two values, each extended as you said.
- A rebinned curve, light, filter or surface is on the new bins.
- A response is the area under the sensitivity times the light, and times the surface if there is one. A difference is the worst channel's gap as a share of the widest. Both use the extension that you gave. A difference of floats may be worked out in fractions and then rounded.
- `drifts` lists a light exactly when its difference is above the tolerance, in order and with that difference. It's refused if the pair doesn't match under the first light.
- A blend weighs each pigment's K and S by its amount. A coat gives its formula the K, S and ground of each wavelength, and the formula for an opaque coat gives a reflectance from 0 to 1.
- Scaling multiplies each value by the factor, and thickness raises each to the power of the ratio.
- `Bins`, `Curve`, `Light`, `Filter`, `Surface` and `Pigment` accept exactly the edges or values that are in range and fit together, and keep them as they were given.

**Where the proofs stop:**
- What they say of values leaves out the one wavelength at the very top of a range, which has the last bin's value. The proof that filters add no light covers that too.
- For floats, they say which of `Sample`'s operations are done, and not what those give or how far rounding or underflow moves the answer. They don't say what an area or a rebinned value of floats is. Nor do they say when a call fails with `:overflow`.
- They don't rule out a panic, and they take Stet's big integers, its `pow` and the digits that a float prints as on trust.
- They don't cover a `Sample` type of your own.

**Checked whenever a value is made:** no light or pigment is negative, and every filter and surface is from 0 to 1, including one that was stacked, thickened, rebinned or coated. The proof that filters add no light relies on that. Reducing a fraction checks that it divided evenly.

**Only tested,** on examples and generated curves:
- Areas, rebinning, responses and differences of floats are within rounding of the exact ones.
- `Sample`'s operations on floats are the ordinary ones, and a valid thickness never overflows a filter.
- The formulas for coats, against the Kubelka-Munk equations and however dark the coat, and when a pigment is refused as transparent.
- A difference is from 0 to 1, and doesn't depend on how faint the light is.
- Fractions are in lowest terms, which `==` relies on.
- `Bins.even`, `Bins.around`, `from_samples`, `from_energies`, `from_surface` and converting a curve to or from floats.
- A call has no extension unless you pass one.
