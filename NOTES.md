# Notes

## Open questions about the spec
None.

## Rules that must always hold
1. Rebinning a light keeps its total energy. With floats that's to within rounding. With fractions it's exact, as is every rebinned value, energy, response and XYZ.
2. A filter never increases light at any wavelength, however it's stacked, thickened, rebinned or extended. Nor does a surface.
3. I get no response from curves that don't cover the observer's range, unless I say how to extend them.
4. Aligning bins never moves or smears a curve: a sum or a product is right at every wavelength, apart from the top edge of a curve that's cropped or extended, which then belongs to another bin.
5. A blend of pigments reflects what the Kubelka-Munk model says, which is never less than none of the light or more than all of it.
6. I'm told of every light that parts a matching pair, and of no other, however narrow its lines.
7. A surface that reflects the same share at every wavelength is neutral, and equally light, under every light that has a CIELAB, to within rounding.
8. Brightening or dimming a light, or cutting it into finer bins, changes no XYZ, CIELAB, ΔE, drift by ΔE or metamerism index beyond rounding, and gives no hue to a paint that matches a gray.
9. ΔE is never negative, is zero for a color and itself, and is the same either way round.
10. A thickness changes only what a glass absorbs. Wherever the glass passes just its reflection factor, it passes that at every thickness. With no factor, or one of 1, each transmittance is exactly raised to the power of the ratio.

## Other rules
These are the ones that neither SPEC.md nor README.md gives.

### Bins and ranges
- Wavelengths are finite, rising and not negative. In a curve of floats, an edge means the very number that the float holds, however faint the light or dark the paint.
- An edge that's worked out, for even bins or a table, is the float nearest to the exact one. If two of them round to the same float, the bins are refused as out of order.
- An edge between two bins belongs to the one above it.
- A sample in a table stands for the wavelengths up to halfway to its neighbors, and the curve ends at the first and last samples.
- New bins have to span exactly the curve's range, or rebinning is refused. A new bin that's inside an old one keeps its value exactly, even with floats.
- A sum, a stack or a blend spans all of its parts' ranges, even that of a pigment whose amount is zero. Filtered or reflected light keeps the light's range, and a coat keeps its ground's. Each curve has to cover that range, or be extended to it.
- An observer's range spans all of its channels. A channel is blind outside its own curve, and its sensitivity may be negative.

### Filters and pigments
- Nothing fluoresces, and no light is reflected between filters or off the face of a coat.
- A thickness ratio of 0 gives the reflection factor everywhere, even where the filter was opaque. A ratio of 1 changes no float and is never too thick, though at other ratios rounding can put an answer of just 1 on either side. Fractions are rounded to floats first, so one that's too small for a float counts as opaque. A bad ratio is refused before a bad reflection factor, and `:too_thick` names the first bin that would add light, even if its value would overflow.
- A pigment's two curves have to span the same range. It can't be made from a surface that reflects nothing in some bin, and has no opaque coat if it neither absorbs nor scatters in one.

### Matches and colors
- A float that overflows, in a chroma, an offset or anywhere else, is refused with `:overflow`, and is never an infinite result. One that underflows is rounded like any other, so a response or an energy can come out as zero.
- An observer's difference has no noise floor. A channel that gets even 1e-30 of the light counts in full, and is only in the dark if none of the light falls where it's sensitive. Any pair matches in the dark.
- A difference or a ΔE of exactly the tolerance is a match. With floats, rounding can put it on either side: 0.51 less 0.5 is just above 0.01.
- `:unlit` names the first of X, Y and Z that was needed and missed.
- A surface's a\* is exactly 0 if its X and Y, as shares of the white point's, agree to 13 digits, and so is its b\* if Y and Z do.
- A hue within 1e-10° of 360 is 0. Rounding can move a hue by more than that, and so flip the sign of ΔH\*, if its chroma is under about a thousandth of its L\*.
- The metamerism index isn't refused for a trial whose X, Y or Z is merely too small for a float.
