# spectra
Two paints can match in a shop and differ in daylight, and three color numbers can't predict that. This Stet package can, because it holds each color as a curve over wavelength. You supply the curves of two surfaces, some lights and an observer, and it tells you which lights part the pair. It also mixes lights, stacks filters, blends pigments and measures colors in CIELAB and ΔE.

Its main rules are proved, such as that a filter never adds light. Its color formulas, and the accuracy of its floats, are only tested. [What is proved and what is tested](#what-is-proved-and-what-is-tested) has the details.

Add it to your project with `stet add DIR color/spectra`, where DIR is this folder.

## Finding the lights that part a pair
Make an observer, the two surfaces and your lights, and then call `drifts`. This program is [demo/drifts.stet](demo/drifts.stet), and what it prints is below it. To try it in this folder, run `stet run demo/drifts.stet`.

```stet
import color/spectra { Bins, Curve, Light, Observer, Surface }

fn main() {
  // An eye with two channels, from tables of (nanometers, sensitivity).
  eye = Observer([
    Curve.from_samples([(400, 1.0), (700, 0.0)]),
    Curve.from_samples([(400, 0.0), (700, 1.0)]),
  ])

  // Two paints, as the share of the light that each reflects.
  quarters = Bins.even(400, 700, 4)
  wall = Surface(Curve.flat(eye.range(), 0.5))
  patch = Surface(Curve(quarters, [0.5, 0.5, 0.25, 0.75]))

  // They look the same in the shop.
  shop = Light(Curve.flat(eye.range(), 1.0))
  Console.print("wall: {eye.surface_response(wall, shop)}")
  Console.print("patch: {eye.surface_response(patch, shop)}")

  // Under which of these lights do they differ by more than 1%?
  names = ["a brighter shop", "sunset"]
  lights = [shop.scaled(2), Light(Curve(quarters, [0.5, 0.5, 1.0, 3.0]))]
  for drift in eye.drifts(wall, patch, shop, lights, tolerance: 0.01) {
    Console.print("{names[drift.light]} parts them by {drift.difference}")
  }
}
```
```text
wall: [75, 75]
patch: [75, 75]
sunset parts them by 0.125
```

`drifts` takes the pair, the light that they match under, the lights to try and a tolerance. It lists, in order, each light under which the pair's difference is above the tolerance, with that light's index and the difference. If the pair doesn't match under the first light, it fails with `:no_match`.

A difference runs from 0 for a match to 1 for black against white. It's the widest gap that any channel sees, as a share of the most that it could see under that light, so it doesn't depend on how bright or faint the light is.

For a fuller example, [demo/main.stet](demo/main.stet) blends two paints that match in a shop, and takes them home.

## Judging a match by CIELAB and ΔE
An observer's `difference` works for any channels, but it's a poor guide for dark paint. A paint lab gives each color three CIELAB numbers (L\* for lightness, a\* for redness and b\* for yellowness), and calls the distance between two colors ΔE. To do the same, make a `Colorimeter` from an observer of exactly three channels: your X, Y and Z curves, in that order and nowhere negative. This is [demo/paint_lab.stet](demo/paint_lab.stet), and what it prints.

```stet
import color/spectra { Bins, Colorimeter, Curve, Formula, Lab, Light, Observer, Surface }

fn even(values: [F64]) -> Curve { Curve(Bins.even(400, 700, values.size), copy values) }

fn main() {
  // Stand-ins for the X, Y and Z curves of a standard observer.
  meter = Colorimeter(Observer([even([0.2, 0.4, 0.4]), even([0.1, 0.7, 0.2]), even([1, 0.1, 0])]))
  (shop, warm) = (Light(even([1])), Light(even([1, 2, 4])))
  tube = Light(even([1, 1, 5, 1, 1, 1]))

  orange = Surface(even([0.1, 0.3, 0.8]))
  Console.print("Y {meter.xyz(orange, warm).y.to_fixed(2)} of {meter.white_point(warm).y}")
  color = meter.lab(orange, warm)
  Console.print("L* {color.lightness.to_fixed(2)}, hue {color.hue().to_fixed(2)}")
  reading = Lab(74, 31, 54)
  Console.print("ΔE76 {color.delta_e(reading, Formula.cie76()).to_fixed(2)}")
  Console.print("ΔH* {reading.offset_from(color).hue.to_fixed(2)}")

  (standard, formula) = (Surface(even([0.04])), Formula.ciede2000())
  trial = Surface(even([0.042, 0.042, 0.0315, 0.0525, 0.0525, 0.0315]))
  Console.print("difference {meter.observer.difference(standard, trial, tube).to_fixed(4)}")
  for drift in meter.drifts(standard, trial, shop, [warm, tube], formula, 2.2) {
    (delta_e, redder) = (drift.delta_e.to_fixed(2), drift.offset.a.to_fixed(2))
    Console.print("light {drift.light}: ΔE {delta_e}, Δa* {redder}")
  }

  Console.print("index {meter.metamerism_index(standard, trial, shop, tube, formula).to_fixed(2)}")
}
```
```text
Y 46.52 of 100
L* 73.88, hue 58.40
ΔE76 1.91
ΔH* 1.89
difference 0.0041
light 1: ΔE 4.00, Δa* 2.20
index 4.08
```

- **`drifts`** lists the lights under which ΔE is above the tolerance, in order, each with its index, ΔE and offset. It fails with `:no_match` if ΔE is above it under the first light.
- **`xyz`** is a surface's responses, scaled so that a perfect white has Y = 100, and **`white_point`** is that white's XYZ. With fractions both are exact. The other calls take curves of either kind, and answer in floats.
- **`lab`** is L\*, a\* and b\* against the light's white point. A hue is in degrees, at least 0 and below 360, and is 0 if there's no chroma. `Lab(lightness, a, b)` takes an instrument's numbers, which have to be finite, with L\* not negative.
- **`delta_e`** takes `Formula.cie76()` or `Formula.ciede2000(k_l, k_c, k_h)`. Each weight is 1 unless given, as in `ciede2000(k_l: 2)`, and has to be finite and above zero. Opposite hues are 180° apart and not more. To allow for rounding, so are those within 1e-10° of opposite.
- **`trial.offset_from(standard)`** has ΔL\*, Δa\*, Δb\*, ΔC\* and ΔH\* as `lightness`, `a`, `b`, `chroma` and `hue`, each the trial less the standard. ΔH\* is positive if the shorter way from the standard's hue to the trial's is upward, or if they're opposite.
- **`metamerism_index`** is for a pair that doesn't match exactly under a reference light. It multiplies each of the trial's X, Y and Z under the test light by the standard's over the trial's under the reference light, and gives the ΔE from the standard. It fails with `:black_trial` if the trial's X, Y or Z is zero under the reference light. `drifts` never makes this correction.

A light has no XYZ unless it reaches Y, and no CIELAB unless it reaches all three channels. The failure is `:unlit(channel, which_light)`, which prints as "light 1 doesn't reach the Z channel". A light counts however faint it is, but one so bright that a response overflows a float fails with `:overflow`.

## The types
Each kind of curve has its own type, so adding a filter to a light doesn't compile.

| Type | Made from | What it does |
|-|-|-|
| `Curve` | `Curve(bins, values)`, `from_samples(rows)`, `flat(range, value)` | `at`, `area`, `over`, `rebinned` |
| `Light` | a curve of energy per nanometer, or `from_energies(bins, totals)` | `plus`, `scaled`, `through`, `reflected_by`, `energy`, `over`, `rebinned` |
| `Filter` | a curve of transmittance, from 0 to 1 | `stacked`, `at_thickness`, `over`, `rebinned` |
| `Surface` | a curve of reflectance, from 0 to 1 | `over`, `rebinned` |
| `Pigment` | curves of absorption and scattering, `from_surface(surface)` or `blend(parts)` | `opaque` and `coat_on`, which give a Surface by the Kubelka-Munk model |
| `Observer` | a sensitivity curve for each channel | `response`, `surface_response`, `difference`, `drifts` |
| `Colorimeter` | an observer whose channels are X, Y and Z | `xyz`, `white_point`, `lab`, `drifts`, `metamerism_index` |
| `Lab` | `Lab(lightness, a, b)`, or a colorimeter | `chroma`, `hue`, `delta_e`, `offset_from` |

Wavelengths are in nanometers. A curve cuts its range into bins, which may differ in width, and is level across each. Two curves needn't share their bins: each is cut at the other's edges, so a narrow line is never smeared. Bad input fails with a `Problem`, which prints as a message. [Limits](#limits) has the exceptions.

## When a curve falls short
A curve is unknown beyond its ends, and a call that needs it there fails with `:uncovered`. To go on, pass an extension as the last argument, as in `eye.response(lamp, :zero)`. `:zero` takes the curve to be zero there, and `:nearest` holds its value at the nearest end. To treat one curve differently from the others, or to crop it, first call `over`, as in `paint.over(eye.range(), :nearest)`.

## Changing a glass's thickness
`at_thickness(ratio)` takes all of a filter's loss to be absorption. But a pane's two faces reflect about 8% of the light, however thick it is. So pass the catalog's reflection factor P, the share that gets past both faces, and a transmittance T becomes P × (T / P)^ratio. This is [demo/glass.stet](demo/glass.stet), and what it prints.

```stet
import color/spectra { Bins, Curve, Filter }

fn show(filter: Filter) {
  Console.print(filter.transmittance.values.map(share => share.to_fixed(3)).join(" "))
}

fn main() {
  pane = Filter(Curve(Bins.even(400, 700, 3), [0.92, 0.69, 0.46]))
  show(pane.at_thickness(5))
  show(pane.at_thickness(5, reflection_factor: 0.92))
  show(pane.at_thickness(0, reflection_factor: 0.92))
}
```
```text
0.659 0.156 0.021
0.920 0.218 0.029
0.920 0.920 0.920
```

P is 1 unless given. It has to be above 0 and at most 1, or the call fails with `:bad_reflection_factor`. The answer is an ordinary filter of floats, on the same bins. It doesn't remember P, so give P each time.

Where a measured curve is above P, the formula has thicker glass pass more: with P = 0.92, 0.93 becomes 0.971 at a ratio of 5. A filter never adds light, so if a bin would go above 1, as that one would at a ratio of 10, the call fails with `:too_thick(bin)`.

## Exact fractions
A curve holds floats or `Fraction`s. With fractions no value is rounded, so rebinning keeps energy exactly, as [demo/fractions.stet](demo/fractions.stet) shows. Edges are still floats, and each means the decimal that it prints as, so 500.1 is 5001/10.

```stet
import color/spectra { Bins, Fraction, Light }

fn main() {
  lamp = Light.from_energies(Bins([400, 500.1, 700]), [Fraction(1, 3), Fraction(1, 7)])
  Console.print("{lamp.rebinned(Bins.even(400, 700, 11)).energy()}")
}
```
```text
10/21
```

Thickness and pigments need roots, so they give floats. To convert a curve, call `curve.to_floats()` or `Curve<Fraction>.from_floats(curve)`.

## Speed
Floats are fast. Fractions are slower, and their answers can grow long: an exact response to a spectrometer's 3,600 uneven pixels has some 30,000 digits. If that light is then scaled to a response of 100, each of its values is as long.

| Samples | Call | About |
|-|-|-|
| Floats | A surface's response, in three channels of 80 bins | 10 µs |
| Floats | A color under a light of 4,096 bins, even if the paint reflects nothing in some channel | 0.3 ms, or twice a response |
| Floats | That color, if a response is so small that it's worked out again in fractions | 20 ms |
| Floats | Changing the thickness of a glass of 401 bins, with a reflection factor below 1 | 3 µs, or 0.5 µs at a ratio of 0 or 1 |
| Fractions | A surface's response, in three channels of 80 bins | 400 µs |
| Fractions | A response to the spectrometer's light, in three channels of 4,000 bins | 0.1 s |
| Fractions | The scaled light's energy | 0.2 s |
| Fractions | A response to the scaled light | 2 s |
| Fractions | A CIELAB under the scaled light | 4 s |
| Fractions | Adding two such scaled lights, or moving one to 4,000 bins once another light has been added to it | 40 s |
| Fractions | Under the scaled light, the color of a gray whose reflectance is as long | 2 s for CIELAB, and over a minute for XYZ |

## Limits
- **Glass above its reflection factor follows the formula,** so it passes more as it thickens, and a thickness that would add light is refused. A cap would hide a wrong P.
- **A stack doesn't know its faces.** Its reflection factor is the product of its panes' factors, which you give: for two panes of 0.92, pass 0.8464.
- **The top edge of a curve has its last bin's value.** So a light that ends at 550 nm still shines there, through a filter that's opaque from 550 nm up. No energy or response is affected.
- **A fraction's denominator of 0 is the caller's mistake,** and stops the program.
- **A number type of your own (a `Sample`) isn't supported if it has fewer digits than an F64.** It can get false hues, or stop the program on a narrow bin.
- **Converting a curve between floats and fractions keeps its values, and not its area.** A float edge and its decimal can be 6e-14 nm apart, which is a few percent of a line 1e-12 nm wide. Make such a line with `from_energies`, in the type that you'll use.
- **Combining two long fractions in every bin is slow,** as the last two rows under [Speed](#speed) show.

## What is proved and what is tested
It's proved that rebinning fractions keeps their energy exactly, that a filter or a surface never adds light, and that a curve which falls short is refused unless you say how to extend it. It's also proved that `drifts` lists just the lights whose difference or ΔE is above your tolerance.

It's only tested that the numbers for CIELAB, ΔE and Kubelka-Munk coats are the right ones, and that floats come within rounding of the exact answers. So a list of drifts is proved to follow the package's own numbers, and is only as right as they are.

### Proved
These hold for both floats and fractions, unless they say otherwise.

- **Input.** `Bins`, `Curve`, `Light`, `Filter`, `Surface`, `Pigment` and `Lab` accept exactly the numbers that are in range and fit together, and keep them as they were given. `Formula.ciede2000` accepts exactly the weights that are in range, and a `Colorimeter` exactly the observers of three channels that are nowhere negative.
- **Ranges.** A response, a difference, `xyz` or `lab` fails with `:uncovered` exactly when a curve falls short of the observer's range and no extension was given. Drifts and the metamerism index are refused then too. `over`, sums, stacks, filtered light and coats follow the same rule, with the range that each needs. `over` keeps a curve's own values, and extends it just as you said.
- **Energy.** A rebinned curve, light, filter or surface is on the new bins. With fractions, rebinning keeps energy exactly, in all and in each new bin, and is refused only if the ranges differ. An area of fractions, and so an energy or a response, is exactly the sum of each bin's value times its width.
- **Mixing and filtering.** At each wavelength, a sum adds the two values, and a stack and filtered or reflected light multiply them, with each curve extended as you said. Scaling a light multiplies each value by the factor. Light that has passed a filter or left a surface is no brighter than before, at any wavelength.
- **Responses.** A response is the area under the sensitivity times the light, and times the surface if there is one. A difference is the largest gap in any channel, as a share of the most that it could be there. Both use the extension that you gave. With fractions, a surface's XYZ is exactly 100 times its responses, divided by the Y response to a perfect white.
- **Refusals of fractions.** With fractions, a call that crops, adds, stacks or filters curves, or gives a response or a difference, is refused only if a curve falls short and no extension is given. XYZ is refused only then, or if white's Y is zero. Scaling is refused only for a negative factor.
- **Drifts.** An observer's `drifts` lists a light exactly when its difference is above the tolerance, in order and with that difference. A colorimeter's does the same for the ΔE between the pair's two `lab` colors, and gives the trial's offset. Both are refused for a bad tolerance, or if the pair doesn't match under the first light. A colorimeter's is also refused if either surface has no CIELAB under one of the other lights.
- **Colors.** A surface that reflects the same share all across the observer's range has a\* and b\* of exactly 0, and an L\* that depends on that share alone. A color whose a\* and b\* are exactly 0 has a hue of 0. ΔE is zero for a color and itself, and is the same either way round, to the last digit. ΔL\*, Δa\* and Δb\* are the trial's less the standard's.
- **Pigments.** A blend weighs each pigment's absorption and scattering by its amount. A coat is worked out from the absorption, scattering and ground at each wavelength. An opaque coat's reflectance is from 0 to 1.
- **Thickness.** The answer is on the same bins. Let T be a value, rounded to a float, and P the reflection factor. With a P of 1, T becomes T^ratio. With a lower P, the glass passes exactly P wherever it did before, and everywhere at a ratio of 0, and a ratio of 1 leaves T as it is. Otherwise T becomes P × (T / P)^ratio, if T and P are at least the smallest normal float, which is about 2.2e-308. A ratio or a P is refused as bad exactly when it's out of range, and a call fails with `:too_thick` only if the value worked out for the named bin isn't from 0 to 1.

The proofs have limits. For floats they say which arithmetic is done, and not how far rounding or underflow moves the answer. Nor do they say what an area or a rebinned value of floats comes to, so the same goes for an energy, a response or a difference. A rule about an answer holds only if the call gives one. What they say of values leaves out the one wavelength at the very top of a range, though the proof that filters add no light covers it. They don't rule out a panic, or cover a number type of your own. They take Stet's big integers, its `pow` and the digits that a float prints as on trust.

Three rules aren't proved, but are checked on every call. No light or pigment is negative, and every filter and surface is from 0 to 1, even one that was stacked, thickened, rebinned or coated; the proof that filters add no light relies on that. A ΔE is finite, or the call fails with `:overflow`. Reducing a fraction leaves no remainder.

### Only tested
These are tried on examples and on generated curves.

- **Formulas.** White points, CIELAB, chroma, hue, ΔC\*, ΔH\*, ΔE and the metamerism index agree with plain versions, and with some of the published pairs for CIEDE2000. CIELAB and ΔE aren't proved right even for fractions. Coats follow the Kubelka-Munk equations, however dark they are.
- **Floats.** The package's arithmetic on them is the ordinary kind. Their areas, rebinning, responses, differences and XYZ are within rounding of the exact ones.
- **Extreme lights.** Differences, XYZ, CIELAB, drifts by ΔE and the index don't depend on how bright or faint a light is. Colors, differences and drifts by ΔE are right to within rounding under a line of any width. Cutting a light into as many as 200,000 bins gives no hue to a paint that matches a gray, and changes no color beyond rounding.
- **Bounds.** A difference is from 0 to 1, ΔE is never negative, and a hue is at least 0 and below 360.
- **Refusals.** Except as said above, it's only tested that good input isn't refused, with `:overflow` or otherwise. The same goes for when an unlit channel, a black trial or a transparent pigment is refused, and for which channel, light or curve is named.
- **Thickness.** The answer is within rounding of the exact one, even for a T of 0, or a T or P under the smallest normal float, and is never `:overflow`. A glass that's nowhere above P is never too thick. With a P of 1, a clear bin stays clear, and a ratio of 0 clears them all.
- **Fractions.** They're in lowest terms, which `==` relies on. They convert to and from floats correctly, which a thickness of fractions relies on, as do CIELAB and a difference under a very faint light.
- **Shortcuts and defaults.** `Bins.even`, `Bins.around`, `from_samples`, `from_energies` and `from_surface` make what they should. A call has no extension, and a reflection factor of 1, unless you pass one.
- **Speed.** test/timed.sh runs the programs in bench/, which time some of the slowest calls, and changes of thickness.
