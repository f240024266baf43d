# Notes

## Open questions about the spec
None.

## Rules that must always hold
1. The decoded counts are nonnegative whole numbers that add up to the sweep's exact total.
2. A dead bin never receives counts.
3. Every sweep fits in one packet of the allowed size, using only memory that was set aside beforehand.
4. Once the watched bins are set apart, the most significant available split of the other bins that
   fits, judged against exposure, is taken first. So a narrow beam stays sharp, and other bins that
   differ only by noise and exposure stay pooled.
5. Rounding never moves a pool's count by more than its counting noise, which is its square root.
   Each pool starts at the middle of its range, and of two middles neither is favored over many sweeps.
   What's over or short of the total goes to the highest range, as far as that allows, then to the next.
6. A damaged packet is refused, and never crashes the decoder.
7. While the packet has room for it, no pool is left hiding a box, of the shapes that README.md
   lists, that stands out from the rest of that pool, for its exposure, by more than the noise limit.
   That's sigmas² + 2 ln n, where n is the pool's own bins plus the dead bins within what it spans.
8. With the default `sigmas`, pure noise in the bins that aren't watched stays in one pool in at least
   95 sweeps of 100. That's for an even sky, seen through any table of exposures, whichever bins are
   dead. It needn't hold when more than a tenth of the live bins are watched.
9. Sweeps that are decoded with their numbers can be added bin by bin: leftover counts put no bin, no
   straight line of bins in any direction, and no box further from its share than counting noise
   would. That's for any table or none, however faint the sky, and even beside a stuck bin. The
   numbers may start anywhere, and rise in any steady step.
10. A sweep's number changes only which of a pool's bins get the leftover counts, and so are rounded
    up. The same packet and number always give the same sweep.
11. Whatever the table, every live bin decodes to less than one count from its share, which is its
    pool's count, times its exposure, divided by the pool's exposure. So a whole share is exact.
12. Only the ratios among live bins' exposures matter. Tables with the same ratios give the same
    packets and decoded counts, and equal exposures are the same as no table. A packet that was made
    with other ratios is refused, like one for another layout.
13. A correct program that imports the package is never refused a release for one of the package's own
    claims, whether it encodes or decodes, with or without a table. Its author only adds the package,
    on any machine, and their own claims can rest on the package's. A program whose release forbids
    every panic or endless loop in all that it calls needn't be accepted.
14. A live bin that's watched arrives in a pool of its own, whether or not it stands out, so its count
    is never blended with another bin's. Watched bins are set apart before any other split, in the
    order listed. The one exception is a bin that the packet has no room left for, by rule 3.
15. With no list of watched bins, or an empty one, a packet is what it was before there were lists,
    and is made as fast. A list doesn't change the format, so a ground program that was built before
    then reads every packet. The ground isn't told the list.

## Other rules
- A dead bin's reading isn't part of the distribution. But the dead bins' total is sent, and a large
  one takes up to 11 bytes more than a small one, so a full packet then has fewer splits.
- A pool still spans a window that was lifted out of it. So the dead bins in that window count toward
  the noise limits of both pools, and its live bins only toward its own.
- The live bins' total and the dead bins' are the only exact totals. A sum over one energy or one
  direction is approximate.
- Counts and totals are raw counts, even with a table of exposures. Calibrate after decoding.
- A table has an exposure for each bin, from 1 to 65,535. A dead bin's may also be 0, and has no
  effect. A table is refused for its length before its values, and then for its first bad bin. A bad
  layout is refused before either.
- A pool's exposure is the sum of its bins' as the ground's table gives them, or its number of bins if
  there's no table.
- Either of two equally significant splits may be taken first, but the same sweep always gives the
  same packet.
- A split that ties with the noise limit may or may not be taken. With a `sigmas` of 0, a lone count
  does.
- A packet is shorter than its allowance once no more available splits fit. It isn't padded.
- Which of two middles a pool takes goes by the total and the pools' ranges, so the same packet always
  gets the same one. If just a few packets recur, as for one beam and a stuck bin in an empty sky, one
  middle can come up more often. That added about 0.5% to a beam of 18.
- A decoded bin is never clipped. It can be over 2^32 - 1, if its pool's count was rounded up or it has
  more exposure than the rest of its pool.
- A pool's leftover counts are scattered, so that each energy and angle gets its share of them, within
  counting noise. With equal exposures and no number, dead bins in a regular lattice can leave a faint
  ripple, of up to 3 standard deviations, which very rarely shows as a faint box.
- With equal exposures and no number, which bins of a pool get its leftover counts moves only with the
  sweep's total, so that they even out when sweeps are added together. They can still build up if the
  total hardly varies, as when it's under about 400 in 4,096 bins, or if the other pools' decoded
  counts hardly vary, as for a live bin that's stuck at one reading.
- With a number or with unequal exposures, each total and number gives its own random choice of the
  bins that are rounded up. So sweeps that share a number, or have none, even out only as far as their
  totals differ, and the same packet then always favors the same bins.
- A sweep's number is any `Int`, even a negative one, and 0 is a number like any other.
- A watched bin that's listed again counts once, at its first place. A dead one is passed over.
- A watched bin that doesn't fit stays among the other bins, and is split and pooled with them. The
  sweep is sent, with no error. A later one in the list is still set apart if it fits, as a fainter one
  may.
- A watched bin that's the last one left is already alone, and takes no room.
- A watched position that isn't in the detector refuses the sweep, and the first such position is
  named, even if the packet would be full before it. A sweep's other refusals come first.
- A detector with no live bins is refused.
- A sweep that's refused leaves the buffer as it was.
