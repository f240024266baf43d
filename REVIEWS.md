# Reviews

## 2027-01-09, of 1d8bc4c
One mild bug was found. Bins are (e, a, l), from 0, and "noisy" means Poisson counts, from
`observe` in demo/sky.stet. `sigmas` is the default, and there's no table, unless a case says otherwise.

### Bug: pure noise is split too often when dead bins lie in a regular pattern
**Input:** every live bin is noisy, with the same mean. The allowance is 64 bytes.

**Right answer:** one pool in at least 95 sweeps of 100, by README.md and rule 8 of NOTES.md. Their one
exception is a large detector that's mostly dead or watched. The first detector below isn't large, and
the second isn't mostly dead.

| Detector | Dead bins | Mean | Sweeps that stayed in one pool |
|-|-|-|-|
| 32 × 16 × 8 | (e + a + l) % 3 != 0 | 4 | 36,823 of 40,000, or **92.1%** |
| 64 × 64 × 16 | (e + a + l) % 2 == 1, just half | 7.493 | 85,192 of 90,000, or **94.7%** |

The standard errors are 0.14 and 0.08. Within the exception, README.md gives "about 94", and "about 97"
with a `sigmas` of 3.2. But 64 × 64 × 16 bins with the first pattern gave **89.3%** at a mean of 4.86
(3,000 sweeps). With a `sigmas` of 3.2 they gave **94.4%** at a mean of 5.067 (8,000 sweeps), so the
remedy falls short too.

Each such sweep shows a feature that isn't there. It takes an unusual layout, and a mean in a narrow
band: at 4.3, the first row is 95.1%. With no dead bins, the worst that was seen is 96.0%.

### For the owner to decide
All of these follow the written rules, and could still hurt a user. They have 32 × 16 × 8 bins and 256
bytes.

1. **A list that's too long blends a watched bin, and nobody is told.** This is NOTES.md's open
   question, and the ticket says "never". Every bin counts 3, but bin 70 counts 12. Watching bins 0 to
   70 succeeds, and bin 70 decodes to 3. A list that only just fits costs the rest of the sky too. If
   instead bin 2602 counts 900, it decodes to 915 when 69 other bins are watched, and to 4 when 70 are.
2. **The brightest of many faint beams adds up low, with no stuck bin.** README.md warns of a lean only
   beside one. Bin 0 is a noisy 36, bins 131, 262 and so on to 3,799 are each a noisy 20, and the rest
   are 0. Over 4,000 numbered sweeps, bin 0 counted 143,762 and decodes to 139,387. That's 3.0% low, or
   11 standard deviations, and about the same whether or not the 30 bins are watched. With a noisy sky
   of 0.02 a bin, the beam is 2.5% low and the sky 2.1%. With a sky of 1 a bin, both are within 0.1%.
   Is the rule for rounding still the one that you want for such skies?
3. **The lean beside a stuck bin can be larger than README.md's figures.** In that empty sky, with bin
   4,095 stuck at 65,280, bin 0 adds up 4.4% low. Watching a beam doesn't protect it: a lone, watched 25
   beside 65,535 adds up 2.5% high.
4. **A beam across the first and last azimuths is lost sooner.** You've accepted this before. Every bin
   counts 3, but three at e 20 and l 2 count 11. At azimuths 6, 7 and 8 they arrive, and at 15, 0 and 1
   they decode to 3.

### What else was tried, and held
- 8,000 generated sweeps of up to 100 bins, against a separate reader of the format and a separate
  statement of the rules. They had dead bins, extreme tables, many ties, counts up to 2^32 - 1, tight
  allowances, and lists with repeats, dead bins and too many bins. Every total, level, watched bin and
  split was right.
- 4,000 of them with no list gave the same packets and counts as the build from before there were lists.
- Numbered sweeps added up without favoring a bin, with and without a table, from the lowest `Int` and
  in steps up to 2^48. With tables, on 9 layouts, each energy, angle and direction was within 4 counts of
  its share.
- 68 hard sweeps were timed, such as checkerboards, equal spikes and ramps. For 65,536 bins, the slowest
  took 5.3 s to encode in 8 KB, which is twice the slowest in README.md's tables, and 10.5 s in 128 KB.
  Decoding took at most 15 ms.
- `slow/release.sh readme_3 ground from_file every_claim` passes.

## 2027-01-09, of ef932aa
A second review of the same code, of what the first didn't try. **No new bug was found.** The bug above
is still there, since the code hasn't changed. Its terms are used here too.

### For the owner to decide
Both follow the written rules, and could still mislead a scientist. They have 32 × 16 × 8 bins and 256
bytes.

1. **Numbered sweeps of a faint, flat sky add up to diagonal streaks.** Every bin is a noisy 0.1, from
   `random.new(5)`, in 1,000 sweeps numbered 0 to 999. The 8 bins (22, 5, 7), (23, 6, 6) and so on to
   (29, 12, 0) counted 800, which is also their share. They decode to **984**, or 6.5 standard
   deviations high.
   - Over 20 seeds, sums along that direction vary 2.3 times as much as counting noise. In 8 of the 20,
     one is off by more than 5 standard deviations, and in the raw counts none is.
   - It's much the same with 64 × 64 × 16 bins. With 64 × 64 × 1, a picture of the sum shows a regular
     weave. It wasn't seen with unequal exposures, or with a sky of 3.5 a bin.
   - Rule 9 holds, since it speaks of single bins, and none was off by more than 3.6 standard deviations.
     But a streak across energy and angle can pass for a real feature, and README.md warns only of sums
     without numbers. Should rule 9 cover sets of bins, or README.md advise adding shares here too?
2. **Watching the middle of a beam can erase the rest of it, in a nearly empty packet.** Every bin counts
   3, but bins 2594, 2602 and 2610 (azimuths 4 to 6, at e 20 and l 2) count 11. With no list, they decode
   to 11, 11 and 10. Watching [2602], they decode to **3, 11 and 3**, in 13 bytes.
   - With those as noisy means, over 4,000 numbered sweeps, the beam adds up 10% low with no list, and
     21% low with its middle watched. With all three bins watched, it's 0.5% high.
   - The ticket does ask that the other bins be judged among themselves. Should README.md say to watch
     all of a beam's bins?

### What else was tried, and held
- **Releases, each from a new project with an empty cache.** The four programs of `slow/release.sh` that
  the first review didn't run pass. So do ten new ones. Among them are a `const` detector, tasks that
  share one, two encoders in records with their own claims, `must only panic explicitly`, a library
  for C, and a program that gets the package through another. `stet prove deps` passes too.
- **The ticket's seven cases** give its counts, totals, numbers of pools and refusals. A ground program
  that was built from 09305d6 decodes 2,000 packets with lists just as today's does, with and without a
  table. With no list, three kinds of sweep encode as fast as they did then.
- **Leftover counts, for many shapes of detector.** 144,656 flat sweeps, on 9,041 shapes with sides from
  1 to 65,536, were decoded and sent again, and none gained a split. In 24,578 with tables, every energy,
  azimuth, elevation and direction was within 4.2 counts of its share, where README.md says 6.
- **Pure noise through six patterned tables,** at the mean where three empty bins just pass the noise
  limit. At worst, 96.9% stayed in one pool with 32 × 16 × 8 bins. With 40 × 40 × 40, the worst table
  gave 95.0% of 2,500 sweeps, and then 95.9% of 40,000 more.
- **Damage.** 34,177 packets were all refused: frames of 00 or FF, and a good packet that was doubled,
  padded or cut at either end, or had a byte dropped or two swapped.
- **Limits.** One live bin, every bin at 2^32 - 1 in 33 bytes, and a list of a million entries that
  watches all 65,536 bins (18 ms) were right. Of 48 timed sweeps of 65,536 bins, 36 of them with a table,
  the slowest took 3.5 s to encode in 8 KB, and 9 s in 32 KB.
