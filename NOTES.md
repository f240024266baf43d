# Notes

## Open questions about the spec
- **What if a dead bin reports counts?** Its reading isn't a count of particles, so it's left out of
  the sweep's total, and doesn't affect the distribution. The dead bins' readings are added up and
  sent as a second exact total. Refusing the sweep would lose good data to one stuck channel, and
  sharing the reading among live bins would invent particles.
- **Which "exact totals" are sent?** Those two, for each sweep. Sums over one energy or one direction
  are approximate, since pools may span both.
- **Which splits are "available"?** A cut across any axis at any place, or a small window around
  any bin, if the difference that it shows exceeds counting noise. With cuts
  alone, a narrow beam in a large pool is diluted until it looks like noise.

## Rules that must always hold
1. The decoded counts are nonnegative whole numbers that add up to the sweep's exact total.
2. A dead bin never receives counts.
3. Every sweep fits in one packet of the allowed size, using only memory that was set aside beforehand.
4. The most significant available split that fits is taken first, so a narrow beam stays sharp, and
   bins that differ only by noise stay pooled.
5. Rounding never moves a pool's count by more than its counting noise, which is its square root.
6. A damaged packet is refused, and never crashes the decoder.

## Other rules
- Azimuth doesn't wrap around, so a beam across the first and last azimuths takes two splits.
- Every live bin is taken to have the same exposure. Calibrate after decoding.
- Either of two equally significant splits may be taken first, but a build always makes the same choice.
- A packet is shorter than its allowance once no more available splits fit. It isn't padded.
- A decoded bin can be a little over 2^32 - 1, if its pool's count was rounded up.
- A detector with no live bins is refused.
- A sweep that's refused leaves the buffer as it was.
