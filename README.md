# flyby

During a flyby, a spacecraft counts particles in thousands of energy and direction bins, which is far
more than it can send home. This package fits each such sweep into one packet, of a size that you
choose, and decodes it on the ground. Bins that differ only by counting noise are pooled, narrow beams
stay sharp, and the total arrives exactly. Encoding uses only memory that was set aside beforehand.

Each bin's decoded count is approximate, so read [Limits](#limits) before you draw conclusions from it.

## Sending and decoding a sweep
Start a project, add the package, and save the example below as src/main.stet.

```sh
stet new probe tool empty
cd probe
stet add PATH_TO_THIS_FOLDER space/flyby
# Write src/main.stet, and then:
stet run src/main.stet
```

```stet
import space/flyby { Detector, Encoder }

fn main() {
  // Both ends know the layout: 32 energies, 16 azimuths, 8 elevations, and two dead bins.
  detector = Detector(32, 16, 8, dead: [40, 41])

  var counts = List.filled(detector.bins(), u32(3))
  beam = detector.bin(20, 5, 2)
  counts[beam] = 900
  counts[40] = 7
  counts[41] = 0

  // On the spacecraft. The buffer's size is the allowance. Reuse the encoder for every sweep.
  var encoder = Encoder(detector, max_allowance: 256), packet = [u8(0); 256]
  size = encoder.encode(counts, edit packet)

  // On the ground, which knows the sweep's number from the frame's count or its time.
  sweep = flyby.decode(detector, packet[..size], number: 1042)
  Console.print("{size} bytes, total {sweep.total}, beam {sweep.counts[beam]}")
}
```

It prints `13 bytes, total 13179, beam 915`. To see a plasma and a beam before and after they're sent,
run `stet build demo/main.stet -o tmp/demo` in this folder, and then `tmp/demo`.

| Call | What it does |
|-|-|
| `Detector(energies, azimuths, elevations, dead, exposures)` | It describes the instrument. `dead` and `exposures` are optional. Its `bin(…)` gives a bin's position in a sweep. |
| `Encoder(detector, max_allowance, sigmas)` | It sets aside all the memory that encoding needs. A higher `sigmas` (3 by default) pools more. |
| `encoder.encode(counts, edit packet, watched)` | It writes a packet and returns its size. The buffer's size is the allowance, which may differ for each sweep. The list of `watched` bins is optional. |
| `decode(detector, packet, number)` | It returns a `Sweep`. It needs just the bytes that were written, and fails if they're damaged or were made for another layout or other ratios of exposure. The sweep's `number` is optional, and isn't in the packet. |

A `Sweep` has the exact `total` of the live bins, the exact `dead_total` of what dead bins reported,
the approximate `counts`, and the `pools`. Each pool has the `bins` that were merged, and their `count`
and `exposure`. A bin's *share* is its pool's count, times its exposure, divided by the pool's
exposure. Each bin gets its share rounded down or up, and which way means nothing: it's only where the
leftover counts went.

**To add up sweeps bin by bin, decode each with its own number.** Leftover counts then put no bin,
straight line of bins or box further from its share than counting noise would, however faint the sky.
The numbers may be any `Int`s, including 0, and may rise in any steady step. The same packet and number
always give the same sweep.

### Bins with their own exposures
If some bins are more sensitive than others, give both ends a table of exposures, one for each bin in
a sweep's order. Under an even sky, a bin's counts are in proportion to its exposure. The table isn't
sent, and the packet isn't spent on the instrument's own pattern. **Encode the raw counts, and
calibrate on the ground,** since calibrating first spoils the counting noise and the exact totals.

```stet
import space/flyby { Detector, Encoder }

fn main() {
  // The bins near the poles see less sky.
  table = List.filled_by(32 * 16 * 8, bin => [2, 6, 8, 10, 10, 8, 6, 2][bin % 8])
  detector = Detector(32, 16, 8, exposures: table)

  // An even sky, and a beam at a pole that counts no more than the bins at the equator do.
  var counts = table.map(exposure => u32(5 * exposure))
  beam = detector.bin(20, 5, 0)
  counts[beam] = 50

  var encoder = Encoder(detector, max_allowance: 256), packet = [u8(0); 256]
  size = encoder.encode(counts, edit packet)

  // On the ground, a count divided by its exposure is a rate. That holds for a pool, or for a bin.
  sweep = flyby.decode(detector, packet[..size], number: 1042)
  for pool in sweep.pools {
    rate = F64(pool.count) / F64(pool.exposure)
    Console.print("{pool.bins.size.with_noun("bin", "bins")} at a rate of {rate.to_fixed(1)}")
  }

  Console.print("{size} bytes, beam {F64(sweep.counts[beam]) / F64(table[beam])}")
}
```

It prints `1 bin at a rate of 26.0`, `4,095 bins at a rate of 5.0` and `14 bytes, beam 26`.

Only the ratios among live bins matter. Tables with the same ratios give the same packets and decoded
counts, and equal exposures are the same as no table. A pool's `exposure` is the sum of its bins', as
the ground's table gives them. With no table, it's the number of bins.

`Detector` fails with `:wrong_number_of_exposures` for a table of the wrong length, even an empty one,
and with `:bad_exposure(bin)` for the first value that's out of range.

### Watching a few bins
A bright plasma can take all of a packet's splits, and leave a faint beam pooled. If you know where
the beam should be, list its bins with the sweep, the most wanted first. Each arrives in a pool of its
own, whether or not it stands out, so even a count of 0 is known. It's rounded like any pool's, and is
exact below 16.

```stet
import space/flyby { Detector, Encoder }

fn main() {
  detector = Detector(32, 16, 8)

  // This bin is along the magnetic field. Its 7 counts are within the noise of the others' 3.
  var counts = List.filled(detector.bins(), u32(3))
  along_field = detector.bin(20, 5, 2)
  counts[along_field] = 7

  // The list may differ for each sweep.
  var encoder = Encoder(detector, max_allowance: 256), packet = [u8(0); 256]
  size = encoder.encode(counts, edit packet, watched: [along_field])

  // The ground isn't told the list.
  sweep = flyby.decode(detector, packet[..size], number: 1042)
  Console.print("{size} bytes, {sweep.pools.size} pools, watched {sweep.counts[along_field]}")
}
```

It prints `13 bytes, 2 pools, watched 7`. Without the list, that's 10 bytes and one pool.

A bin that's listed again counts once, at its first place, and a dead bin is passed over. `encode`
fails with `:no_such_watched_bin(bin)` for the first position that isn't in the detector. Its other
refusals come first.

### Releasing your program
Run `stet release`, which writes out/main. It proves again those of the package's claims that your
program depends on, and needs nothing else from this folder. Commit the proofs/found/ that it writes,
so that other machines get there sooner. `stet prove deps` proves all of the package's claims.

Your own claims can rest on the package's, for any detector, table and counts.
slow/importers/ground_with_claim.stet has a short one, and every_claim.stet beside it has many. Stet's
summary marks about 17 claims inside the package as "only for the closures and arguments that this
program passes". They're about its own types and loops, and your claims don't inherit the mark.

## How it works
All the live bins start in one pool. The watched bins are lifted out first, in the order listed, and
what follows on splits and noise is about the other bins.

A pool can be split by a cut across any axis, or by lifting out a window that's brighter or darker than
the rest of it. A window is a box, centered on any bin (even a dead one), with any combination of these
sizes:

| Axis | A window's size |
|-|-|
| Energy | 1, 3, 5 or all |
| Azimuth | 1, 3 or all |
| Elevation | 1, 3 or all |

"All" means all that the pool spans. A window stops at the pool's edges, and only the pool's own live
bins count. Each side of a split is expected to hold the pool's count in proportion to its exposure.
A split is available if its likelihood ratio against that, G, exceeds the noise limit,
sigmas² + 2 ln n. Here n is the pool's own bins plus the dead bins within what it spans, which is the
box in which its windows are centered. The encoder keeps taking the available split with the highest G
that still fits. So while the packet has room, no pool hides a beam, a line or a ring of those shapes.

Each pool's count is sent exactly if it's below 16, and otherwise as a range about √count wide. The
decoder starts each pool at the middle of its range. What's then over or short of the exact total goes
to the pool with the highest range, as far as that range allows, then to the next highest, and so on.
Pools with the same range go in any order. Each pool's count is then shared among its bins by their
exposures.

## Limits
### What it accepts
- A detector has up to 65,536 bins, and each counts up to 2^32 - 1 in a sweep. `Detector.bin` panics
  for coordinates that are outside the detector.
- An allowance is from `min_allowance`, which is 33 bytes, to the encoder's `max_allowance`.
- An exposure is a whole number from 1 to 65,535. A dead bin's may also be 0, and has no effect.
- Damage is found by a CRC-32. About one in 2^32 of damaged packets, or of packets that were made for
  another layout or table, would get past it.

### What one sweep shows
- **A faint feature can be pooled** if it doesn't have a window's shape, or if it lies across the first
  and last azimuths, since a window doesn't wrap around.
- **Noise is sometimes split.** With the default `sigmas`, pure noise stays in one pool in at least 95
  sweeps of 100. That's for an even sky seen through any table, whichever bins are dead. It needn't hold
  when more than a tenth of the live bins are watched.
- **Leftover counts move an energy or an angle a little.** With a number or with unequal exposures, each
  energy, azimuth, elevation and direction of a pool is within 6 counts of its share. Otherwise, dead
  bins in a regular lattice can leave a ripple of up to 3 standard deviations, which very rarely shows
  as a faint box.

### Watched bins
- **Each costs about 4 bytes,** which the other bins' splits then can't have. With 32 × 16 × 8 bins,
  it's 3.5 bytes for a count below 144, 4 for 5,000 and 4.5 for 65,535. With 64 × 64 × 16 it's half a
  byte more, and it's never over 8.
- **One that the packet has no room left for is pooled** like any other bin, and the sweep is still
  sent, with no error. An allowance of 33 bytes, and 8 more for each bin, always has room. In practice,
  256 bytes hold 60 to 70 faint ones. On the ground, a bin's count is its own if its pool has no other
  `bins`.
- **A long list can leave no room for a bright beam that isn't on it.** Take 32 × 16 × 8 bins that each
  count 3, and a beam of 900, in 256 bytes. With 69 other bins watched, the beam decodes to 915. With
  70, it's pooled with the sky and decodes to 3 or 4, with no error.
- **Watching only the middle of a beam can erase the rest of it,** however much room there is, since the
  other bins are judged without the watched ones. So watch all of a beam's bins. On that sky of 3, a
  beam of three bins of 11 decodes to 11, 11 and 10 with no list. With its middle watched, that's 3, 11
  and 3. With all three watched, each is 11.

### Sums of many sweeps
The bound on rounding is for one sweep, and its errors needn't even out when sweeps are added. These
figures were measured by hand.

- **Without their own numbers, faint sweeps can add up to beams and streaks that weren't there.**
  Sweeps that share a number, or have none, even out only as far as their totals differ. With equal
  exposures and no number, leftover counts can build up if the total is under about 400 in 4,096 bins,
  or if the other pools' counts hardly vary, as beside a stuck bin. Add up each bin's share instead,
  without rounding it. That's its pool's count divided by the pool's bins only if their exposures are
  equal.
- **The brightest of many faint beams adds up low.** In a nearly empty sky it has the highest range, so
  it makes up for the rounding of all the others. In an empty sky with 29 beams of 20, a beam of 36 adds
  up 3% low over 4,000 sweeps. With a bin stuck at 65,280 too, it's over 4% low. Watching the beams
  doesn't help. With a sky of 1 count a bin and no stuck bin, it's within 0.2%.
- **A stuck bin makes the other pools add up high or low.** A live bin that's stuck at the top of its
  range, as 65,535 is, can't take any more, so what's short goes to the next highest pools. Beside it, a
  sky of 250 counts a sweep adds up 0.8% high, and a beam of 25 on that sky 0.4%. With no sky, the beam
  is 2.7% high. A bin that's stuck at the bottom of its range, such as 65,280, makes them add up low in
  the same way. Listing the bin as dead avoids its part of the error.
- **A few packets that keep recurring can favor one of two middles.** A range that has two middles
  favors neither over many different packets, but the same packet always gets the same one. For one beam
  and a stuck bin in an empty sky, that added about 0.5% to a beam of 18.

### Speed
These are from demo/bench.stet, on one core of a shared x86-64 server, where some runs took up to
twice as long. Spikes are a hard case, in which a tenth of the bins are bright and the rest are empty.

| Bins | Packet | Encoding a bright plasma | Encoding spikes | Decoding | Decoding with a number |
|-|-|-|-|-|-|
| 32 × 16 × 8 | 512 bytes | 2.3 ms | 7 ms | 0.2 ms | 0.5 ms |
| 32 × 32 × 16 | 2 KB | 13 ms | 120 ms | 1 ms | 2 ms |
| 64 × 64 × 16 | 8 KB | 50 ms | 650 ms | 4 ms | 8 ms |

With a table whose exposures aren't all equal, each window's exposure has to be summed too, and the
encoder sets aside a second table of sums. These are for a table that varies with azimuth and
elevation. With a random exposure for each bin, spikes took up to two and a half times as long.

| Bins | Packet | Encoding a bright plasma | Encoding spikes | Decoding, with a number or none |
|-|-|-|-|-|
| 32 × 16 × 8 | 512 bytes | 4 ms | 18 ms | 0.7 ms |
| 32 × 32 × 16 | 2 KB | 16 ms | 120 ms | 3 ms |
| 64 × 64 × 16 | 8 KB | 70 ms | 2.5 s | 11 ms |

Lifting a window out of a pool means searching the whole pool again. So at worst, encoding takes time
in proportion to the bins times the splits, and the allowance limits the splits. The slowest sweep that
has been found for 65,536 bins took 5.3 s in 8 KB. Random counts with an unlimited allowance took 18 to
24 s for that many bins, whether 64 × 64 × 16 or along one axis. With a nearly even table,
64 × 64 × 16 bins took 43 s.

### Releases
- **The first release takes 1 to 2 minutes on four cores,** or about half a minute if the program only
  decodes. Later ones use the machine's cache.
- **Stet doesn't use this package's claims for a `must` line.** So it refuses `must not panic` and
  `must terminate` in a program that encodes or decodes. Write `claim never panics` and
  `claim terminates` on your function that calls the package, and they're proved. Under
  `must only panic explicitly`, write `packet.slice(0, size) else panic("…")` for `packet[..size]`.

## What's proved
All of this holds in a program that imports the package, too.

**From the sweep to the ground,** if both ends have the same `Detector` (`Encoder.encode`, in
coder/encoder.stet). This is for any input and setting, whatever the encoder was used for before:
- Encoding ends, doesn't panic, and doesn't allocate memory.
- A sweep is refused only for having the wrong number of counts, a buffer that's too small or too
  large, or a watched position that isn't in the detector, and the buffer is then left as it was. A
  position is refused only if all else is right, and the first bad one is named.
- The packet fits its allowance, and the decoder accepts it.
- The decoded `total` and `dead_total` are the exact sums of what the live and the dead bins counted,
  and the decoded counts add up to that `total`.
- If a pool's bins really counted c in all, its decoded count is within √c of that, and is exact if c
  is below 16.
- Each live bin among the first n entries of the watched list arrives in a pool of its own, if the
  allowance is at least 33 + 8n bytes. So in 256 bytes, the first 27 always do. That more of them fit
  is only tested.

**For any bytes at all, and any number or none** (`decode`, in flyby.stet):
- Decoding ends and doesn't panic. A packet whose CRC-32 is wrong is refused.
- If it's accepted, its counts are nonnegative and add up to its `total`, and every bin that was
  listed as dead has 0.
- Each live bin is in exactly one pool, and a dead bin is in none. A pool lists its bins in rising
  order. Its count is the sum of their decoded counts, and its exposure is the sum of theirs in the
  ground's table.
- Whatever the table, each live bin's count is less than one from its share, so a whole share is exact.
- Each pool's count is at a middle of its range, but for the highest pools, which make up the total as
  "How it works" says. That neither of two middles is favored is only tested.
- The number never changes the totals, the pools, their counts and exposures, or whether the packet
  is refused.

**For any packet that follows the format** in coder/message.stet, the decoder returns the totals and
pools that were sent, and each pool's count is in the range that was sent for it.

`Detector` and `Encoder` accept every valid layout, table and setting, and refuse the rest without a
panic. A refusal for a table's length means that its length is wrong, and one for a value names the
first bad bin.

The proofs take the claims of Stet's own libraries as given, and suppose that there's enough memory to
make a `Detector` and an `Encoder`, and to decode.

## What's only tested
**Which splits are chosen isn't proved.** An encoder that left all the bins that aren't watched in one
pool would satisfy every proof. So nothing proves that a bin's decoded count is near what it counted,
unless it's alone in its pool. These rules are only tested:
- The most significant available split that fits is taken first, and every watched bin that fits is set
  apart before that, in the order listed. The tests compare each split with a slow, plain version.
- Beams, lines and rings stay in their bins, and no pool hides a box of the listed shapes while there's
  room.
- Pure noise stays in one pool in at least 95 sweeps of 100.
- Neither of two middles is favored, and a beam and its sky add up to about what they counted.
- A pool's leftover counts don't pile up at one energy or angle. When numbered sweeps are added, they
  don't build up in any bin, straight line or box.
- Tables with the same ratios give the same packets and decoded counts, and equal exposures give those
  of no table.
- The same sweep gives the same packet, whatever was encoded before it.
- Damage changes the CRC-32, and so do another layout and other ratios.
- Known sweeps give known bytes, so the format can't change unnoticed.
- A program that imports the package can be released.

## Changing the package
| Where | What's there |
|-|-|
| flyby.stet | This is all that callers can import. |
| coder/ | The code is here, with each module's own tests. Start at encoder.stet or decoder.stet. The format is at the top of message.stet, split.stet and packet.stet. |
| tests/ | Each file tests one rule on whole sweeps. What they share is in tests/helpers/. |
| test/ | These scripts run the built package on the largest sweeps, and on a great deal of pure noise. |
| slow/ | These checks take too long to run on every change. |
| demo/ | The demo and the benchmark are here. |
| NOTES.md | It has the rules that must always hold. |

A change has to pass `stet prove --thorough` and `stet test --thorough --scripts`.

**Also run `slow/release.sh`** after changing any code, claim or proof step in flyby.stet or coder/, an
example above, or the version of Stet. It takes 8 to 12 minutes. It releases the examples and the
programs in slow/importers/, each from a new project with an empty cache, and checks what they print.
To try just one, name it, as in `slow/release.sh ground`.

`stet prove` passing here isn't enough, since an importer doesn't get proofs/found/, and its prover
guesses and supposes less. So `stet prove --prune` can remove a step that only an importer needs. A
comment keeps it.

After changing how leftover counts are shared, also run `stet build slow/streaks.stet -o tmp/streaks`
and then `tmp/streaks`, which takes about a minute.
