# Notes

## Open questions about the spec
None.

## Rules that must always hold
1. Rebinning a light keeps its total energy: exactly for fractions, and to within rounding for floats.
2. A filter never increases light at any wavelength, however it's stacked, thickened, rebinned or extended. Nor does a surface.
3. I get no response from curves that don't cover the observer's range, unless I say how to extend them.
4. Aligning bins never moves or smears a curve: a sum or a product is right at every wavelength, apart from the top edge of a curve that's cropped or extended, which then belongs to another bin.
5. A blend of pigments reflects what the Kubelka-Munk model says, which is never less than none of the light or more than all of it.
6. I'm told of every light that parts a matching pair, and of no other, however narrow its lines.
7. A surface that reflects the same share at every wavelength is neutral, and equally light, under every light that has a CIELAB, to within rounding.
8. Brightening or dimming a light, or cutting it into finer bins, changes no XYZ, CIELAB, ΔE, drift by ΔE or metamerism index beyond rounding, and gives no hue to a paint that matches a gray.
9. ΔE is never negative, is zero for a color and itself, and is the same either way round.
10. With no reflection factor, or one of 1, a thickness gives exactly each transmittance to the power of the ratio.
11. Wherever a glass passes just its reflection factor, it passes that at every thickness.
12. With fractions, energies, responses, XYZ and rebinning are exact.

## Other rules
- Wavelengths are finite, rising and not negative. With fractions, an edge means the decimal that it prints as, so 400.1 is 4001/10. With floats it means the very number that the float holds, however faint the light or dark the paint.
- An edge that's worked out, for even bins or a table, is the float nearest to the exact one. If two of them round to the same float, the bins are refused as out of order.
- An edge belongs to the bin above it, apart from a curve's last edge.
- A sample in a table stands for the wavelengths up to halfway to its neighbors, and the curve ends at the first and last samples.
- New bins have to span exactly the curve's range, or rebinning is refused. So do a pigment's two curves. A new bin that's inside an old one keeps its value exactly, even with floats.
- Curves of different ranges aren't combined until the caller crops them or says how to extend them. A pigment whose amount is zero counts toward a blend's range.
- A sum, a stack or a blend spans all of its parts' ranges. Filtered or reflected light keeps the light's range, and a coat keeps its ground's.
- An observer's range spans all of its channels. A channel is blind outside its own curve, and its sensitivity may be negative.
- A filter of no thickness passes its reflection factor everywhere, even where it was opaque, so with none given it's clear. Fractions are rounded to floats before a thickness is applied, so one that's too small for a float counts as opaque.
- With a reflection factor P, a ratio r turns a transmittance T into P × (T / P)^r, and the answer doesn't remember P. P has to be above 0 and at most 1. If the ratio is bad too, the refusal is for the ratio.
- A thickness that would add light is refused, naming the first such bin, even if the value there would overflow a float. Rounding can put an answer of just 1 on either side, but a ratio of 1 changes no float and is never refused.
- Nothing fluoresces, and no light is reflected between filters or off the face of a coat.
- An observer's `difference` is the widest gap in any channel, as a share of the most that it could be under that light. There's no noise floor, so a channel that gets even 1e-30 of the light counts in full.
- Both kinds of `drifts` are refused if the pair doesn't match under the first light. A difference or a ΔE of exactly the tolerance is a match. By an observer's difference, so is any pair in the dark. With floats, rounding can put such a difference on either side: 0.51 less 0.5 is just above 0.01.
- A pigment can't be made from a surface that reflects nothing in some bin, and has no opaque coat if it neither absorbs nor scatters in one.
- A float that overflows is a failure, and never an infinite result. So a light whose response overflows has no color, and is refused with `:overflow`.
- A float that underflows is rounded like any other. So a response or an energy can come out as zero. A difference keeps its digits however faint the light is, and a channel is only in the dark if none of the light falls where it's sensitive.
- XYZ and CIELAB need an observer of exactly three channels, X, Y and Z, with no negative sensitivity.
- A light that doesn't reach Y has no XYZ, and one that misses any channel has no CIELAB. The refusal names the first of X, Y and Z that was needed and missed. Drifts and the metamerism index also say which light it was.
- A color from an instrument may have any finite numbers, so long as L\* isn't negative. A chroma, a ΔE or an offset that's too large for a float fails with `:overflow`.
- A hue is at least 0 and below 360. It's 0 for a color with no chroma, and for one within 1e-10° of 360.
- A surface's a\* is exactly 0 if its X and Y, as shares of the white point's, agree to 13 digits, and so is its b\* if Y and Z do. So a paint that matches a gray under some light has no hue there.
- Opposite hues are 180° apart and not more, and their ΔH\* is positive whichever is the standard. Hues within 1e-10° of opposite count as opposite. Rounding can move a hue by more than that, and so flip the sign of ΔH\*, if its chroma is under about a thousandth of its L\*.
- The metamerism index is refused if the trial's X, Y or Z is zero under the reference light, and not if it's merely too small for a float. Drifts never use its correction.
