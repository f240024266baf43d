// Shares a pool's count among its bins by turns. This serves only equal exposures with no number,
// and sharing.stet says why.

import ./detector { Detector }
import ./scale { Count }

// Whose turn it is, among a pool's bins, for the first leftover count. That moves with the sweep's
// total, so that leftover counts don't build up when sweeps are added together.
//
// If the pool has all the counts, how many are left over moves with the total too, and the two
// could keep in step. So each total then starts where the one below it ended.
pub fn phase_for(count: Count, bins: Size, total: Count) -> Size {
  require bins > 0
  claim never panics

  if count % bins == 0 { return 0 }  // Nothing is left over.

  turns = if count == total {
    i128(total) * (total - 1) / 2
  } else {
    i128(total) * scattering_stride(bins)
  }

  Size(turns.floor_mod(bins))
}

// Returns what each bin gets, as evenly as whole numbers allow. They take turns for what's left
// over, starting at `phase`.
pub fn spread(detector: Detector, count: Count, bins: [Size], phase: Size) -> List<Int> {
  proved require bins.size > 0
  claim never panics
  claim result.size == bins.size and result.sum() == count
  claim every part in result { 0 <= part - count / bins.size <= min(count % bins.size, 1) }

  share = count / bins.size
  var parts = List.filled(bins.size, share)
  lucky = lucky_bins(detector, bins, phase, count % bins.size)
  for done, at in lucky {
    invariant parts.size == bins.size and parts.sum() == bins.size * share + done
    invariant every i, part in parts { part == share + lucky[..done].count_of(i) }

    parts[at] += 1
  }

  parts
}

// The bins that get a pool's leftover counts, as indexes into `bins`.
fn lucky_bins(detector: Detector, bins: [Size], phase: Size, leftover: Size) -> List<Size> {
  proved require leftover < bins.size
  claim never panics
  claim result.size == leftover and every at in result { at < bins.size }
  claim every at in 0..bins.size { result.count_of(at) <= 1 }

  if leftover == 0 { return [] }

  // The sort asks for each key several times, so they're worked out first.
  keys = bins.map(bin => dither(detector, bin))
  var turns = List.filled_by(bins.size, at => Size(at))
  turns.sort_by_int(at => keys[at])
  first = phase % bins.size
  var lucky = turns[first..] + turns[..first]
  lucky.truncate(leftover)
  lucky
}

// A bin's place on a circle of 2^32 steps. Each axis goes round it by a fraction that's far from
// any simple one, so an arc has a fair share of every energy, angle and box. A pattern in the bins'
// numbers can't do that, as it lines up with the axes for pools of some sizes.
//
// The fractions came from a search for three that don't keep in step with each other, even where
// the pool has gaps that repeat every 2 to 6 bins. Most do, the golden ratio and √7 among them.
fn dither(detector: Detector, bin: Size) -> Int {
  (energy, azimuth, elevation) = detector.place(bin)
  u32.wrap(energy) *% 0x4b95_db99
    +% u32.wrap(azimuth) *% 0x21d4_cb68
    +% u32.wrap(elevation) *% 0x705c_4ceb
}

// Steps of about 0.618 of a circle cover it most evenly.
fn scattering_stride(size: Size) -> Size {
  var stride = size * 55 / 89
  while stride < size and not scatters(stride, size) { stride += 1 }
  stride
}

// Whether these steps visit every place on a circle before they repeat, and never bunch up on the
// way. They bunch up if Euclid's algorithm meets a large quotient.
fn scatters(stride: Size, size: Size) -> Bool {
  var larger = size, smaller = stride
  while smaller > 0 {
    decreases smaller

    if larger / smaller > 5 { return false }
    (larger, smaller) = (smaller, larger % smaller)
  }

  larger == 1
}
