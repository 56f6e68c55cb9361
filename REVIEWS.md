# Reviews

## 2027-01-08, at a2b3a1f
Three bugs, all with very fine bins. None is in the new reflection factor.

### What was tried
Everything ran in built programs that import the package.
- 80,000 generated calls, of floats and fractions, against an independent model in exact fractions and 200-digit floats. They covered thickness, rebinning, sums, stacks, filtered light, responses, differences, XYZ, CIELAB, both ΔEs, ΔC\* and ΔH\*, the metamerism index, blends, coats, even bins and tables. Curves had up to 7 uneven bins, with zeros, short ranges and each extension. Every answer agreed, and the same calls were refused.
- By hand: the extreme ratios of a thickness, glass at and above its reflection factor, paints built to match a gray, laser lines, and README.md's four examples.
- Times, for curves of up to 100,000 uneven bins, and for exact lights from a spectrometer's counts.

### Bugs, worst first
**1. Once a spectrometer's exact light is normalized, a response or a color takes minutes.** These are the pixels and the cone of the test "a spectrometer's counts give an exact response in good time". The light is scaled to a response of 100, as is usual.

```stet
bins = Bins(List.filled_by(4097, i => 379.123 + 0.11 * F64(i) - F64(i * i) / 700_000))
lamp = Light.from_energies(bins, List.filled_by(4096, i => Fraction(100 + i % 17)))
cone = Curve(Bins.even(380, 780, 4000), List.filled_by(4000, i => Fraction(i, 4000)))
eye = Observer([cone, cone, cone])
paint = Surface(Curve(Bins.even(380, 780, 2), [Fraction(1, 4), Fraction(1, 2)]))
unit = lamp.scaled(Fraction(100).div(eye.response(lamp)[1]))  // 0.3 s
```

| Call | With `lamp` | With `unit` |
|-|-|-|
| `eye.response(light)` | 0.55 s | 216 s |
| `Colorimeter(eye).lab(paint, light)` | 1.2 s | 425 s |

Seconds would do, since only the brightness changed. The answers are right: [100, 100, 100], and the same L\*. It's milder with a coarser observer: for 3,600 pixels and an observer at 1 nm, a response went from 0.045 s to 1.6 s.

**2. A paint that matches a gray gets a random hue under a light that's sampled every 0.1 nm.** Take `meter`, `even` and `trial` from README.md's paint lab, and call `meter.lab(trial, Light(even(List.filled(3000, k)))).hue()`.

The hue should be 0 for every k. NOTES.md says that "a paint that matches a gray under some light has no hue there", and this is the example's flat shop light, on more bins. It is 0 with fractions, and with floats on one bin.

The program gives 270 for k = 1, 151.47 for k = 3, and 0 for k = 10, so brightening the light turns the hue too. a\* and b\* are under 1e-11. Of 102 other such paints and lights, none had a hue at 2,048 bins, 16 did at 3,648, and 97 at 30,000.

**3. Under a very narrow laser line, a light is listed that doesn't part the pair.** With the same `meter` and `even`:

```stet
w = 1e-12
bins = Bins([400, 450, 450 + w, 532, 532 + w, 638, 638 + w, 700])
room = Light(even([1]))
laser = Light.from_energies(bins, [0.0, 0, 0, 300, 0, 0, 0]).plus(room)
(standard, trial) = (Surface(even([0, 0, 0.8])), Surface(even([1e-20, 0, 0.8])))
meter.drifts(standard, trial, room, [laser], Formula.cie76(), 0.1)
```

The list should be empty (NOTES.md's rule 6), since the paints differ by 1e-20. Both should have an L\* of 27.1894, which is what fractions give the standard.

The program lists the laser with a ΔE of 0.46. It gives the trial an L\* of 27.1894, and the standard 27.4127. The error in L\* is 0.004 for w = 1e-10 and 0.0001 for w = 1e-9, so it matters only to someone who makes a line nearly as narrow as floats allow.

### For the owner to decide
These are gaps that README.md or NOTES.md names, and aren't counted as bugs.
- **Noise above the reflection factor grows, and then has the whole glass refused.** With P = 0.92, the filter [0.921, 0.5] passes 0.971 in its first bin at a ratio of 50, with no warning, though its faces alone pass only 0.92. At 100 it's refused. This is NOTES.md's open question.
- **A stack doesn't know how many faces it has.** Two clear panes of 0.92, stacked and made five times as thick with P = 0.92, pass 0.606, where the real ones pass 0.8464. The caller has to give P², and README.md only says to "give P each time".
- **The top edge of a cropped light can miss a filter.** A flat light of 1 from 400 to 550 nm, through a filter that's opaque from 550 nm up, reads 1 at 550 nm, where the filter reads 0. No energy or response is affected.
- **A fraction whose denominator turns out to be 0 panics,** as `Fraction(1, n)` does, though README.md says that bad input fails with a `Problem`.

## 2027-01-08, at 9bc5885
A second review of the same code, which looked where the first didn't. It found no wrong answer for floats or fractions. It found one slow call, which looks like another way into bug 1 above. The three bugs above weren't tried again, and the code hasn't changed since.

### What was tried
Everything ran in programs that added the package with `stet add`.
- 40,000 generated coats, opaque coats, pigments from surfaces, differences, XYZs, CIELABs and indexes, with values from the smallest float to the largest, and -0. All agreed with an independent model, apart from some that failed with `:overflow`, as NOTES.md allows: coats whose K, S or S × thickness is above 1e307, and pigments from a reflectance near the smallest float.
- 10,000 weighted CIEDE2000 pairs, with opposite, mirrored and equal hues, and grays. All agreed with the paper's formula.
- Arithmetic, printing and rounding of 20,000 pairs of fractions, of up to thousands of digits, and 14,000 floats read as fractions. They included ties, and every power of two. All agreed with Python's.
- A JavaScript build of the caller, which gave the same digits as the native one on 56,000 calls. A release of the caller, which passed.
- Getting around the types from outside: building or editing a record by hand, or passing a filter as a light. None of it compiles.
- A number type of the caller's own.
- Times for many parts, each about a second or less: a blend of 1,000 pigments on different bins, a sum of 5,000 lines, an exact stack of 200 filters, drifts over 10,000 lights, and exact answers from two spectrometers' lights.

### Bugs
**4. The CIELAB of a gray that's exactly as light as a paint takes minutes, with no light scaled.** Take `lamp`, `eye` and `paint` from bug 1.

```stet
meter = Colorimeter(eye)
gray = Surface(Curve.flat(eye.range(), meter.xyz(paint, lamp).y.div(Fraction(100))))  // 1 s
```

`meter.lab(paint, lamp)` takes 1 s, and `meter.lab(gray, lamp)` takes 224 s. Seconds would do, since the gray is a single bin. The answer is right: both have an L\* of 72.2076. With an observer at 1 nm, such a gray takes about 4 s. Whoever fixes bug 1 should try this input too.

### For the owner to decide
These are gaps that README.md names, and aren't counted as bugs.
- **A color of floats takes over 100 times as long if the paint reflects nothing in one channel.** README.md gives "about 1 ms" for a response of zero, but that's for 80 bins. It's 5 ms at 1 nm, and 56 ms under a 4,096-pixel light. Any pure black or ideal deep red meets it. With the paint lab's `meter` and `even`, and bug 1's `bins`, this takes 114 s for z = 0, and 1 s for z = 1e-30. Both lists are empty.

  ```stet
  lamps = List.filled_by(2000, k => {
    Light.from_energies(bins, List.filled_by(4096, i => F64(100 + (i + k) % 17)))
  })
  (standard, trial) = (Surface(even([z, z, 0.8])), Surface(even([z, z, 0.81])))
  meter.drifts(standard, trial, lamps[0], lamps, Formula.ciede2000(), 1)
  ```
- **A caller's own `Sample` with fewer digits than an F64 gets random hues, and can panic.** README.md only says that the proofs don't cover one. With a type that wraps an F32, the paint lab's orange comes out right. But its `trial`, which matches a gray, has a hue of 145, 234 and 270 under flat lights of 1, 3 and 10, on just one bin. And `Light.from_energies` on the edges 400, 532, 532.00001 and 700 panics, where it might fail with a `Problem`.
