# Notes

## Open questions about the spec
None.

## Rules that must always hold
1. The decoded counts are nonnegative whole numbers that add up to the sweep's exact total.
2. A dead bin never receives counts.
3. Every sweep fits in one packet of the allowed size, using only memory that was set aside beforehand.
4. A live bin that's watched arrives in a pool of its own, whether or not it stands out, unless the
   packet has no room left for it. Watched bins are set apart before any other split, in the order
   listed. A list doesn't change the packet's format, and the ground isn't told it.
5. Of the other bins' splits, the most significant one that exceeds the noise limit and fits is taken
   first, judged against exposure. So while the packet has room, no pool hides a box of the shapes that
   README.md lists, and bins that differ only by noise and exposure stay pooled. The limit is
   sigmas² + 2 ln n, where n is the pool's own bins plus the dead bins within what it spans.
6. With the default `sigmas`, pure noise in the bins that aren't watched stays in one pool in at least
   95 sweeps of 100. That's for an even sky, seen through any table of exposures, whichever bins are
   dead. It needn't hold when more than a tenth of the live bins are watched.
7. Rounding never moves a pool's count by more than its counting noise, which is its square root.
   Each pool starts at the middle of its range, and of two middles neither is favored over many sweeps.
   What's over or short of the total goes to the highest range, as far as that allows, then to the next.
8. Every live bin decodes to less than one count from its share, which is its pool's count, times its
   exposure, divided by the pool's exposure. A sweep's number changes only which bins get the leftover
   counts, and the same packet and number always give the same sweep.
9. Sweeps that are decoded with their numbers can be added bin by bin: leftover counts put no bin, no
   straight line of bins in any direction, and no box further from its share than counting noise
   would. That's for any table or none, however faint the sky, and even beside a stuck bin. The
   numbers may start anywhere, and rise in any steady step.
10. Only the ratios among live bins' exposures matter. Tables with the same ratios give the same
    packets and decoded counts, and equal exposures are the same as no table.
11. A packet that's damaged, or was made for another layout or other ratios, is refused, and never
    crashes the decoder.
12. A correct program that imports the package is never refused a release for one of the package's own
    claims, whether it encodes or decodes, with or without a table. Its author only adds the package,
    on any machine, and their own claims can rest on the package's. A program whose release forbids
    every panic or endless loop in all that it calls needn't be accepted.

## Other rules
- A detector with no live bins is refused. A bad layout is refused before a bad table, and a table for
  its length before its values.
- The live bins' total and the dead bins' are the only exact totals. A sum over one energy or one
  direction is approximate.
- A large dead bins' total takes up to 11 bytes more than a small one, so a full packet then has fewer
  splits.
- A packet is shorter than its allowance once no more available splits fit. It isn't padded.
- A pool still spans a window that was lifted out of it. So the dead bins in that window count toward
  the noise limits of both pools, and its live bins only toward its own.
- Either of two equally significant splits may be taken first, and one that ties with the noise limit,
  as a lone count does at a `sigmas` of 0, may or may not be taken. But the same sweep always gives the
  same packet.
- A watched bin that doesn't fit doesn't keep out a later one that does, as a fainter one may. One
  that's the last bin left is already alone, and takes no room.
- Which of two middles a pool takes goes by the total and the pools' ranges alone.
- A decoded bin is never clipped. It can be over 2^32 - 1, if its pool's count was rounded up or it has
  more exposure than the rest of its pool.
- A pool's leftover counts are scattered, so that each energy and angle gets its share of them within
  counting noise. With a number or with unequal exposures, each total and number gives its own random
  choice of bins. Otherwise the bins take turns, from a place that moves only with the total.
