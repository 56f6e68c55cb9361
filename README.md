# spectra
A Stet package that holds colors as curves over wavelength, so that mixing, layering and relighting follow the physics. You supply curves for lights, filters, surfaces, pigments and an observer, on any bins. It aligns and combines them, returns the observer's responses, and tells which lights make a matching pair drift apart. With X, Y and Z curves, it also judges a match in CIELAB and ΔE.

Add it with `stet add DIR color/spectra`, where DIR is this folder.

```stet
import color/spectra { Bins, Curve, Light, Observer, Surface }

fn main() {
  // An eye with two channels, from tables of (nanometers, sensitivity).
  eye = Observer([
    Curve.from_samples([(400, 1.0), (700, 0.0)]),
    Curve.from_samples([(400, 0.0), (700, 1.0)]),
  ])

  quarters = Bins.even(400, 700, 4)
  wall = Surface(Curve.flat(eye.range(), 0.5))
  patch = Surface(Curve(quarters, [0.5, 0.5, 0.25, 0.75]))
  shop = Light(Curve.flat(eye.range(), 1.0))
  sunset = Light(Curve(quarters, [0.5, 0.5, 1.0, 3.0]))

  Console.print("{eye.surface_response(wall, shop)}")   // [75, 75]
  Console.print("{eye.surface_response(patch, shop)}")  // [75, 75]
  for drift in eye.drifts(wall, patch, shop, [shop.scaled(2), sunset], 0.01) {
    Console.print("light {drift.light}: {drift.difference}")  // light 1: 0.125
  }
}
```

[demo/main.stet](demo/main.stet) blends two paints that match in a shop, and takes them home. Run it with `stet run demo/main.stet`.

## Types
Each is its own type, so adding a filter to a light doesn't compile.

| Type | Made from | What it does |
|-|-|-|
| `Curve` | `Curve(bins, values)`, `from_samples(rows)`, `flat(range, value)` | `at`, `area`, `over`, `rebinned` |
| `Light` | a curve of energy per nanometer, or `from_energies(bins, totals)` | `plus`, `scaled`, `through`, `reflected_by`, `energy`, `over`, `rebinned` |
| `Filter` | a curve of transmittance, from 0 to 1 | `stacked`, `at_thickness`, `over`, `rebinned` |
| `Surface` | a curve of reflectance, from 0 to 1 | `over`, `rebinned` |
| `Pigment` | curves of absorption and scattering, `from_surface(surface)` or `blend(parts)` | `opaque` and `coat_on`, which give a Surface by the Kubelka-Munk model |
| `Observer` | a sensitivity curve for each channel | `response`, `surface_response`, `difference`, `drifts` |
| `Colorimeter` | an observer whose channels are X, Y and Z | `xyz`, `white_point`, `lab`, `drifts`, `metamerism_index` |
| `Lab` | `Lab(lightness, a, b)`, or a colorimeter | `chroma`, `hue`, `delta_e`, `offset_from` |

A curve is level across each bin. Curves are combined by cutting each at the other's edges, so a narrow line is never smeared. Bad input fails with a `Problem`, which prints as a message. [Limits](#limits) has the exceptions.

## A glass's thickness
`at_thickness(ratio)` takes all of a filter's loss to be absorption. But a pane's two faces reflect about 8% of the light, however thick it is. So pass the catalog's reflection factor P, the share that gets past both faces, and a transmittance T becomes P × (T / P)^ratio. This is [demo/glass.stet](demo/glass.stet), and what it prints.

```stet
import color/spectra { Bins, Curve, Filter }

fn show(filter: Filter) {
  Console.print(filter.transmittance.values.map(share => share.to_fixed(3)).join(" "))
}

fn main() {
  pane = Filter(Curve(Bins.even(400, 700, 3), [0.92, 0.69, 0.46]))
  show(pane.at_thickness(5))
  show(pane.at_thickness(5, reflection_factor: 0.92))
  show(pane.at_thickness(0, reflection_factor: 0.92))
}
```
```text
0.659 0.156 0.021
0.920 0.218 0.029
0.920 0.920 0.920
```

P is 1 unless given. It has to be above 0 and at most 1, or the call fails with `:bad_reflection_factor`. The answer is an ordinary filter of floats, on the same bins. It doesn't remember P, so give P each time.

Where a measured curve is above P, the formula has thicker glass pass more: with P = 0.92, 0.93 becomes 0.971 at a ratio of 5. A filter never adds light, so if a bin would go above 1, as that one would at a ratio of 10, the call fails with `:too_thick(bin)`.

## CIELAB and ΔE
An observer's `difference` works for any channels, but it's a poor guide for dark paint. To judge a match as a paint lab does, make a `Colorimeter` from an observer of exactly three channels: your X, Y and Z curves, in that order and nowhere negative. This is [demo/paint_lab.stet](demo/paint_lab.stet), and what it prints.

```stet
import color/spectra { Bins, Colorimeter, Curve, Formula, Lab, Light, Observer, Surface }

fn even(values: [F64]) -> Curve { Curve(Bins.even(400, 700, values.size), copy values) }

fn main() {
  // Stand-ins for the X, Y and Z curves of a standard observer.
  meter = Colorimeter(Observer([even([0.2, 0.4, 0.4]), even([0.1, 0.7, 0.2]), even([1, 0.1, 0])]))
  (shop, warm) = (Light(even([1])), Light(even([1, 2, 4])))
  tube = Light(even([1, 1, 5, 1, 1, 1]))

  orange = Surface(even([0.1, 0.3, 0.8]))
  Console.print("Y {meter.xyz(orange, warm).y.to_fixed(2)} of {meter.white_point(warm).y}")
  color = meter.lab(orange, warm)
  Console.print("L* {color.lightness.to_fixed(2)}, hue {color.hue().to_fixed(2)}")
  reading = Lab(74, 31, 54)
  Console.print("ΔE76 {color.delta_e(reading, Formula.cie76()).to_fixed(2)}")
  Console.print("ΔH* {reading.offset_from(color).hue.to_fixed(2)}")

  (standard, formula) = (Surface(even([0.04])), Formula.ciede2000())
  trial = Surface(even([0.042, 0.042, 0.0315, 0.0525, 0.0525, 0.0315]))
  Console.print("difference {meter.observer.difference(standard, trial, tube).to_fixed(4)}")
  for drift in meter.drifts(standard, trial, shop, [warm, tube], formula, 2.2) {
    (delta_e, redder) = (drift.delta_e.to_fixed(2), drift.offset.a.to_fixed(2))
    Console.print("light {drift.light}: ΔE {delta_e}, Δa* {redder}")
  }

  Console.print("index {meter.metamerism_index(standard, trial, shop, tube, formula).to_fixed(2)}")
}
```
```text
Y 46.52 of 100
L* 73.88, hue 58.40
ΔE76 1.91
ΔH* 1.89
difference 0.0041
light 1: ΔE 4.00, Δa* 2.20
index 4.08
```

- **`xyz`** is a surface's responses, scaled so that a perfect white has Y = 100, and **`white_point`** is that white's XYZ. With fractions both are exact. The rest take curves of either kind, and answer in floats.
- **`lab`** is L\*, a\* and b\* against the light's white point. A hue is in degrees, at least 0 and below 360, and is 0 if there's no chroma. `Lab(lightness, a, b)` takes an instrument's numbers, which have to be finite, with L\* not negative.
- **`delta_e`** takes `Formula.cie76()` or `Formula.ciede2000(k_l, k_c, k_h)`. Each weight is 1 unless given, as in `ciede2000(k_l: 2)`, and has to be finite and above zero. Opposite hues are 180° apart and not more. To allow for rounding, so are those within 1e-10° of opposite.
- **`trial.offset_from(standard)`** has ΔL\*, Δa\*, Δb\*, ΔC\* and ΔH\* as `lightness`, `a`, `b`, `chroma` and `hue`, each the trial less the standard. ΔH\* is positive if the shorter way from the standard's hue to the trial's is upward, or if they're opposite.
- **`drifts`** lists the lights under which ΔE is above the tolerance, in order, each with its index, ΔE and offset. It fails with `:no_match` if ΔE is above it under the first light.
- **`metamerism_index`** is for a pair that doesn't match exactly under a reference light. It multiplies each of the trial's X, Y and Z under the test light by the standard's over the trial's under the reference light, and gives the ΔE from the standard. It fails with `:black_trial` if the trial's X, Y or Z is zero under the reference light. `drifts` never makes this correction.

A light has no XYZ unless it reaches Y, and no CIELAB unless it reaches all three channels. The failure is `:unlit(channel, which_light)`, which prints as "light 1 doesn't reach the Z channel". A light counts however faint it is, but one so bright that a response overflows a float fails with `:overflow`.

A color of floats takes about twice as long as a response, or 0.3 ms under a light of 4,096 bins, even if the paint reflects nothing in some channel. A response that's small enough to underflow is worked out again in fractions, and then that color takes about 20 ms.

## Ranges
A curve is unknown beyond its ends, and a call that needs it there fails with `:uncovered`. To go on, pass an extension as the last argument, as in `eye.response(lamp, :zero)`. `:zero` takes the curve to be zero there, and `:nearest` holds its value at the nearest end. To treat one curve differently from the others, or to crop it, first call `over`, as in `paint.over(eye.range(), :nearest)`.

## Exact fractions
A curve holds floats or `Fraction`s. With fractions no value is rounded, so rebinning keeps energy exactly. Edges are still floats, and each means the decimal that it prints as.

```stet
import color/spectra { Bins, Fraction, Light }

fn main() {
  lamp = Light.from_energies(Bins([400, 500.1, 700]), [Fraction(1, 3), Fraction(1, 7)])
  Console.print("{lamp.rebinned(Bins.even(400, 700, 11)).energy()}")  // 10/21
}
```

Thickness and pigments need roots, so they give floats. `curve.to_floats()` and `Curve<Fraction>.from_floats(curve)` convert. A surface's response in three channels of 80 bins takes about 10 µs with floats, and 400 µs with fractions. Exact answers can grow long: a response to 3,600 pixels of uneven width has some 30,000 digits, and takes 0.1 s in three channels of 4,000 bins. Once that light is scaled to a response of 100, each of its values is as long. Its energy then takes 0.2 s, a response 2 s, and a CIELAB 4 s.

## Limits
- **Glass above its reflection factor follows the formula,** so it passes more as it thickens, and a thickness that would add light is refused. A cap would hide a wrong P.
- **A stack doesn't know its faces.** Its reflection factor is the product of its panes' factors, which you give: for two panes of 0.92, pass 0.8464.
- **The top edge of a curve has its last bin's value.** So a light that ends at 550 nm still shines there, through a filter that's opaque from 550 nm up. No energy or response is affected.
- **A fraction's denominator of 0 is the caller's mistake,** and stops the program.
- **A number type of your own (a `Sample`) isn't supported if it has fewer digits than an F64.** It can get false hues, or stop the program on a narrow bin.
- **Converting a curve between floats and fractions keeps its values, and not its area.** A float edge and its decimal can be 6e-14 nm apart, which is a few percent of a line 1e-12 nm wide. Make such a line with `from_energies`, in the type that you'll use.
- **Combining two long fractions in every bin is slow.** Adding two such scaled lights takes about 40 s. So does moving one to 4,000 bins once another light has been added to it. Under one, the XYZ of a gray whose reflectance is as long takes over a minute, though its CIELAB takes 2 s.

## How sure it is
**Proved for fractions:**
- Rebinning keeps energy exactly, in all and in each new bin. It's refused only if the ranges differ.
- An area, and so an energy or a response, is exactly the sum of each bin's value times its width.
- Scaling a light is refused only for a negative factor.
- A surface's XYZ is exactly 100 times its responses, divided by the Y response to a perfect white. It's refused only if that Y is zero, or a curve falls short and no extension is given.
- A call that crops, adds, stacks or filters curves, or gives a response or a difference, is refused only if a curve falls short and no extension is given.

**Proved for floats and fractions:**
- `Bins`, `Curve`, `Light`, `Filter`, `Surface` and `Pigment` accept exactly the edges or values that are in range and fit together, and keep them as they were given.
- Light that has passed a filter or left a surface is no brighter than before, at any wavelength.
- A response or a difference fails with `:uncovered` exactly when a curve falls short of the observer's range and no extension was given. The same goes for `over`, sums, stacks, filtered light and coats, with the range that each needs.
- `over` keeps a curve's own values, and extends it just as you said.
- At each wavelength, a sum adds the two values, and a stack and filtered or reflected light multiply them. Each curve is extended as you said.
- Scaling a light multiplies each value by the factor.
- A rebinned curve, light, filter or surface is on the new bins.
- A response is the area under the sensitivity times the light, and times the surface if there is one. A difference is the largest gap in any channel, as a share of the most that it could be there. Both use the extension that you gave.
- An observer's `drifts` lists a light exactly when its difference is above the tolerance, in order and with that difference. It's refused if the pair doesn't match under the first light.
- A blend weighs each pigment's absorption and scattering by its amount.
- A coat is worked out from the absorption, scattering and ground at each wavelength. An opaque coat's reflectance is from 0 to 1.

**Proved for a filter's thickness,** where P is the reflection factor, and T is a value, rounded to a float:
- The answer is on the same bins.
- With a P of 1, T becomes T^ratio.
- With a P below 1, the glass passes exactly P wherever it did before, and everywhere at a ratio of 0. A ratio of 1 leaves T as it is. Otherwise T becomes P × (T / P)^ratio, if T and P are at least 1e-307.
- A ratio or a P is refused as bad exactly when it's out of range. A call fails with `:too_thick` only if the value worked out for the named bin isn't from 0 to 1.

**Proved for CIELAB and ΔE:**
- A `Colorimeter` accepts exactly the observers of three channels that are nowhere negative. `Lab` and `Formula.ciede2000` accept exactly the numbers that are in range, and a `Lab` keeps them as given.
- `xyz` and `lab` fail with `:uncovered` exactly when a response would. Drifts and the metamerism index are refused then too.
- A surface that reflects the same share all across the observer's range has a\* and b\* of exactly 0, and an L\* that depends on that share alone.
- A colorimeter's `drifts` lists a light exactly when the ΔE between the pair's two `lab` colors is above the tolerance, in order and with that ΔE and the trial's offset. It's refused for a bad tolerance, if the pair doesn't match under the first light, or if either surface has no CIELAB under one of the other lights.
- ΔE is zero for a color and itself, and is the same either way round, to the last digit.
- ΔL\*, Δa\* and Δb\* are the trial's less the standard's. A color whose a\* and b\* are exactly 0 has a hue of 0.

**Where the proofs stop:**
- For floats, they say which arithmetic is done, and not how far rounding or underflow moves the answer. They don't say what an area or a rebinned value of floats comes to, so the same goes for an energy, a response or a difference.
- They don't say that a surface's CIELAB, or a ΔE, is the right number, even for fractions. So a list of drifts is proved to follow the package's own numbers, and is only as right as they are.
- A rule about an answer holds if the call gives one. Except as said above, it's only tested that good input isn't refused, with `:overflow` or otherwise.
- What they say of values leaves out the one wavelength at the very top of a range, which has the last bin's value. The proof that filters add no light does cover it.
- They don't rule out a panic, and they take Stet's big integers, its `pow` and the digits that a float prints as on trust.
- They don't cover curves that hold a number type of your own (a `Sample`).

**Checked on every call:**
- No light or pigment is negative, and every filter and surface is from 0 to 1, including one that was stacked, thickened, rebinned or coated. The proof that filters add no light relies on that.
- A ΔE is finite, or the call fails with `:overflow`.
- Reducing a fraction leaves no remainder.

**Only tested,** on examples and generated curves:
- Areas, rebinning, responses, differences and XYZ of floats are within rounding of the exact ones.
- Colors, differences and drifts by ΔE are right to within rounding under a line of any width.
- Cutting a light into as many as 200,000 bins gives no hue to a paint that matches a gray, and changes no color beyond rounding.
- How long calls take. test/timed.sh runs the programs in bench/.
- The package's arithmetic on floats is the ordinary kind.
- Converting between floats and fractions. A thickness of fractions relies on that, and so do CIELAB and a difference under a very faint light.
- A thickness is within rounding of the exact answer, including for a T of 0 and a T or P under 1e-307, and never fails with `:overflow`. A glass that's nowhere above P is never too thick. With a P of 1, a clear bin stays clear, and a ratio of 0 clears them all.
- Coats follow the Kubelka-Munk equations, however dark they are, and a transparent pigment has no opaque coat.
- A difference is from 0 to 1, and doesn't depend on how faint the light is.
- The formulas for white points, CIELAB, chroma, hue, ΔC\*, ΔH\*, ΔE and the metamerism index, against plain versions and some of the published pairs for CIEDE2000.
- ΔE is never negative, and a hue is at least 0 and below 360.
- XYZ, CIELAB, drifts by ΔE and the index don't depend on how bright or faint a light is.
- When CIELAB or an index is refused for an unlit channel or a black trial, and which channel and light are named.
- Fractions are in lowest terms, which `==` relies on.
- `Bins.even`, `Bins.around`, `from_samples`, `from_energies` and `from_surface`.
- A call has no extension, and a reflection factor of 1, unless you pass one.
