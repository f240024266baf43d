# flyby

Fits a sweep of a spacecraft's particle counts, in thousands of energy and direction bins, into one
packet. Bins that differ only by counting noise are pooled, narrow beams stay sharp, and the total
arrives exactly.

Add it to a Stet project with `stet add PATH_TO_THIS_FOLDER space/flyby`.

```stet
import space/flyby { Detector, Encoder }

fn main() {
  // Both ends know the layout: 32 energies, 16 azimuths, 8 elevations, and two dead bins.
  detector = Detector(32, 16, 8, dead: [40, 41])

  var counts = List.filled(detector.bins(), u32(3))
  beam = detector.bin(20, 5, 2)
  counts[beam] = 900
  counts[40] = 7
  counts[41] = 0

  // On the spacecraft. The buffer's size is the allowance. Reuse the encoder for every sweep.
  var encoder = Encoder(detector, max_allowance: 256), packet = [u8(0); 256]
  size = encoder.encode(counts, edit packet)

  // On the ground, which knows the sweep's number from the frame's count or its time.
  sweep = flyby.decode(detector, packet[..size], number: 1042)
  Console.print("{size} bytes, total {sweep.total}, beam {sweep.counts[beam]}")
}
```

It prints `13 bytes, total 13179, beam 915`. For a picture of a plasma and a beam, before and after
they're sent, build the demo with `stet build demo/main.stet -o tmp/demo`, and run `tmp/demo`.

| Call | What it does |
|-|-|
| `Detector(energies, azimuths, elevations, dead)` | Describes up to 65,536 bins. `bin(…)` gives a bin's position in a sweep. |
| `Encoder(detector, max_allowance, sigmas)` | Sets aside all the memory that encoding needs. A higher `sigmas` (3 by default) pools more. |
| `encoder.encode(counts, edit packet)` | Writes a packet and returns its size. The buffer may differ for each sweep, from `min_allowance` (33 bytes) to `max_allowance`. |
| `decode(detector, packet, number)` | Returns a `Sweep`. It needs just the bytes that were written, and fails if they're damaged or were made for another layout. The sweep's `number` is optional, and isn't in the packet. |

A `Sweep` has the exact `total` of the live bins, the exact `dead_total` of what dead bins reported,
the approximate `counts`, and the `pools`, which say which bins were merged. Within a pool, a
difference of one count between bins means nothing: it's only where the leftover counts went.

**To add up sweeps bin by bin, decode each with its own number.** Leftover counts then favor no bin by
more than counting noise would, however faint the sky. The numbers may be any `Int`s, and rise in any
steady step. The same packet and number always give the same sweep.

**Without numbers, adding faint sweeps' `counts` can show beams that weren't there.** Give each bin
its pool's count divided by the pool's bins instead.

## How it works
All the live bins start in one pool. A pool can be split by a cut across any axis, or by lifting out
a window that's brighter or darker than the rest of it. A window is a box, centered on any bin (even
a dead one), with any combination of these sizes:

| Axis | A window's size |
|-|-|
| Energy | 1, 3, 5 or all |
| Azimuth | 1, 3 or all |
| Elevation | 1, 3 or all |

"All" means all that the pool spans. A window stops at the pool's edges, and only the pool's own live
bins count. A split of n bins is available if its likelihood ratio, G, exceeds the noise limit,
sigmas² + 2 ln n. The encoder keeps taking the available split with the highest G that still fits.

So while the packet has room, no pool hides a beam, a line or a ring of those shapes. **A faint
feature of another shape can still be pooled,** and so can one across the first and last azimuths,
since a window doesn't wrap around.

With the default `sigmas`, pure noise stays in one pool in at least 95 sweeps of 100, except on a large
detector that's mostly dead. With 64 × 64 × 16 bins and 80 to 90% of them dead, it can be about 94.
**For such a detector, use a `sigmas` of 3.2,** which gives about 97.

Each pool's count is sent exactly if it's below 16, and otherwise as a range about √count wide. The
format is at the top of message.stet, split.stet and packet.stet, in coder/. The decoder picks a count
in each range by this rule, and spreads it evenly over the pool:
- Each pool starts at the middle of its range. Where there are two middles, neither is favored over
  many sweeps, unless just a few packets keep recurring (see NOTES.md).
- What's then over or short of the exact total goes to the pool with the highest range, as far as that
  range allows, then to the next highest, and so on. Pools with the same range go in any order.

**Some lean remains beside a stuck bin.** A live bin that's stuck at the top of its range, as 65,535
is, can't take any more. So what's short goes to the next highest pools, and over many sweeps they add
up high. Beside it, a sky of 250 counts a sweep adds up 0.8% high, and a beam of 25 on that sky 0.4%.
With no sky, the beam is 2.7% high. A bin that's stuck at the bottom of its range, such as 65,280, makes
them add up low in the same way. Listing the bin as dead avoids this.

## Speed
These are from demo/bench.stet, on one core of a shared x86-64 server, where some runs took half as
long again. Spikes are a hard case, in which a tenth of the bins are bright and the rest are empty.

| Bins | Packet | Encoding a bright plasma | Encoding spikes | Decoding |
|-|-|-|-|-|
| 32 × 16 × 8 | 512 bytes | 2.3 ms | 7 ms | 0.2 ms |
| 32 × 32 × 16 | 2 KB | 13 ms | 120 ms | 1 ms |
| 64 × 64 × 16 | 8 KB | 50 ms | 650 ms | 4 ms |

Lifting a window out of a pool means searching the whole pool again. So at worst, encoding takes time
in proportion to the bins times the splits, and the allowance limits the splits. Random counts with
an unlimited allowance took 18 to 24 s for 65,536 bins, whether 64 × 64 × 16 or along one axis.

## What's proved
**From the sweep to the ground,** for any detector, counts, allowance, `sigmas` and sweep number, and
whatever the encoder was used for before (`Encoder.encode`, in coder/encoder.stet):
- Encoding ends, doesn't panic, and doesn't allocate memory.
- A sweep is refused only for having the wrong number of counts, or a buffer that's too small or too
  large, and the buffer is then left as it was.
- The packet fits its allowance, and the decoder accepts it.
- The decoded `total` and `dead_total` are the exact sums of what the live and the dead bins counted,
  and the decoded counts add up to that `total`.
- Each pool's count differs from what its bins really counted by at most the square root of that,
  and not at all below 16.

**For any bytes at all, and any number or none** (`decode`, in flyby.stet):
- Decoding ends and doesn't panic. A packet whose CRC-32 is wrong is refused.
- If it's accepted, its counts are nonnegative and add up to its `total`, and every bin that was
  listed as dead has 0.
- Each live bin is in exactly one pool, and a dead bin is in none. A pool lists its bins in rising
  order, and its count is the sum of their decoded counts, which differ by at most one.
- The pools' counts follow the rule for rounding above. That neither of two middles is favored is only
  tested.
- The number never changes the totals, the pools, their counts, or whether the packet is refused.

**For any packet that follows the format** in coder/message.stet, the decoder returns the totals and
pools that were sent, and each pool's count is in the range that was sent for it.

`Detector` and `Encoder` accept every valid layout and setting, and refuse the rest without a panic.

**The proofs stop at which splits are chosen.** An encoder that left every sweep in one pool would
satisfy them all. They do show that a split that's taken has its bins' true counts and is charged
its true bits, that the queue gives out its highest score first, and that what was ruled out in one
pool is forgotten before the next. They don't cover the scores themselves, which are floats, or that
every split is tried. They take the claims of Stet's own libraries as given, and suppose that
`Detector`, `Encoder` and `decode` can get the memory that they ask for.

## What's only tested, or checked at run time
- That the most significant available split that fits is taken first. Each split is compared with
  all the choices that a slow, plain version lists. That's done for generated sweeps of small
  detectors, at several values of `sigmas`, and for some 45 fixed ones of up to 65,536 bins or over a
  thousand pools.
- That no pool hides a box of the listed shapes while there's room. Every such box is tried in every
  decoded pool, for generated sweeps of small detectors and 24 fixed ones of 32 × 16 × 8 bins.
- That pure noise stays in one pool in at least 95 sweeps of 100, with the default `sigmas`. The
  figures for a large, mostly dead detector were measured by hand.
- That beams, lines and rings stay in their bins.
- That neither of two middles is favored, and that a beam and its sky add up over 4,000 sweeps to about
  what they counted, with or without a stuck bin.
- That a pool's leftover counts don't pile up at one energy or angle, with or without a number.
  NOTES.md gives the ripple that a lattice of dead bins can leave.
- That they don't build up in the same bins when numbered sweeps are added together, for generated
  starts and steps. NOTES.md says where they still can without numbers.
- That the same sweep gives the same packet, whatever was encoded before it.
- That damage changes the CRC-32, as does another layout. The tests flip bits, and cut and pad
  packets. About one in 2^32 of all other damaged packets would get past it.
- That the format's bytes stay as they are, by packets that were worked out by hand.
- `Detector.bin` checks its coordinates at run time, and panics if they're outside the detector.
