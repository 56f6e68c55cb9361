# Notes

## Open questions about the spec
- **What are "fractional samples"?** They're taken to be exact fractions. So a curve holds either floats or `Fraction`s, and with fractions no value is rounded. Edges are always floats, so a third of 100 nm is only right to about 16 digits. The alternative is for edges to be fractions too.
- **What happens when curves of different ranges are combined?** The spec only speaks of responses. Cutting a sum or a product down to the shared range would lose light silently, and extending it afterward could make a filter add light. So those are refused too, until the caller crops the curves or says how to extend them.
- **When does a pair "match"?** An observer can have any channels, so CIELAB doesn't apply. Two surfaces match when no channel tells them apart by more than the caller's tolerance, as a share of the most that it could under that light.
- **Should a channel that gets almost no light count?** It counts in full, so a red lamp with a trace of blue, even 1e-30 of it, parts a pair that differs only in the blue. The alternative is a noise floor, which the caller would have to give.
- **Should a pigment whose amount is zero count toward a blend's range?** It does, so it can have the blend refused. The alternative is to leave it out, and then a blend's range would depend on its amounts.

## Rules that must always hold
1. Rebinning a light keeps its total energy: exactly for fractions, and to within rounding for floats.
2. A filter never increases light at any wavelength, however it's stacked, thickened, rebinned or extended. Nor does a surface.
3. I get no response from curves that don't cover the observer's range, unless I say how to extend them.
4. Aligning bins never moves or smears a curve: a sum or a product is right at every wavelength, apart from the top edge of a curve that's cropped or extended, which then belongs to another bin.
5. A blend of pigments reflects what the Kubelka-Munk model says, which is never less than none of the light or more than all of it.
6. I'm told of every light that parts a matching pair, and of no other.

## Other rules
- Wavelengths are finite, rising and not negative. With fractions, an edge means the decimal that it prints as, so 400.1 is 4001/10.
- An edge that's worked out, for even bins or a table, is the float nearest to the exact one. If two of them round to the same float, the bins are refused as out of order.
- An edge belongs to the bin above it, apart from a curve's last edge.
- A sample in a table stands for the wavelengths up to halfway to its neighbors, and the curve ends at the first and last samples.
- New bins have to span exactly the curve's range, or rebinning is refused. So do a pigment's two curves.
- A sum, a stack or a blend spans all of its parts' ranges. Filtered or reflected light keeps the light's range, and a coat keeps its ground's.
- An observer's range spans all of its channels. A channel is blind outside its own curve, and its sensitivity may be negative.
- A filter of no thickness is clear, even where it was opaque. Fractions are rounded to floats before a thickness is applied, so one that's too small for a float counts as opaque.
- Nothing fluoresces, and no light is reflected between filters or off the face of a coat.
- `drifts` is refused if the pair doesn't match under the first light. A difference of exactly the tolerance is a match, and so is any pair in the dark. With floats, rounding can put such a difference on either side: 0.51 less 0.5 is just above 0.01.
- A pigment can't be made from a surface that reflects nothing in some bin, and has no opaque coat if it neither absorbs nor scatters in one.
- A float that overflows is a failure, and never an infinite result.
- A float that underflows is rounded like any other. So a response or an energy can come out as zero. A difference keeps its digits however faint the light is, and a channel is only in the dark if none of the light falls where it's sensitive.
