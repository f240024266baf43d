// Shares a pool's count among its bins.

import ./detector { Detector }
import ./lists { adds_to_sum, is_rising, sum_over }
import ./scale { Count }

// Whose turn it is, among a pool's bins, for the first leftover count. That moves with the sweep's
// total, so that leftover counts don't build up when sweeps are added together.
//
// If the pool has all the counts, how many are left over moves with the total too, and the two
// could keep in step. So each total then starts where the one below it ended.
pub fn phase_for(count: Count, bins: Size, total: Count) -> Size {
  require bins > 0
  claim never panics

  turns = if count == total {
    i128(total) * (total - 1) / 2
  } else {
    i128(total) * scattering_stride(bins)
  }

  Size(turns.floor_mod(bins))
}

// Adds a pool's count to its bins, as evenly as whole numbers allow. They take turns for what's
// left over, starting at `phase`.
pub fn spread(detector: Detector, count: Count, bins: [Size], phase: Size, edit counts: [Int]) {
  require bins.size > 0
  proved require is_rising(bins) and every bin in bins { bin < counts.size }
  proved require every each in counts { 0 <= each < 1 << 48 }
  claim never panics
  claim counts.sum() == (old counts).sum() + count
  claim sum_over(bins, counts) == sum_over(bins, old counts) + count
  claim every bin in 0..counts.size { 0 <= counts[bin] - (old counts)[bin] <= count }
  claim every bin in 0..counts.size { bins.has(bin) or counts[bin] == (old counts)[bin] }
  claim every bin in bins {
    0 <= counts[bin] - (old counts)[bin] - count / bins.size <= min(count % bins.size, 1)
  }

  share = count / bins.size
  for done, bin in bins {
    invariant counts.sum() == (old counts).sum() + done * share
    invariant every i in 0..counts.size { counts[i] <= (old counts)[i] + done * share }
    invariant every i in 0..bins.size {
      counts[bins[i]] == (old counts)[bins[i]] + if i < done { share } else { 0 }
    }

    counts[bin] += share
  }

  lucky = lucky_bins(detector, bins, phase, count % bins.size)
  for done, bin in lucky {
    invariant counts.sum() == (old counts).sum() + bins.size * share + done
    invariant every i in 0..counts.size { counts[i] <= (old counts)[i] + bins.size * share + done }
    invariant sum_over(bins, counts) == sum_over(bins, old counts) + bins.size * share + done
    invariant every each in bins {
      counts[each] == (old counts)[each] + share + lucky[..done].count_of(each)
    }

    proof adds_to_sum(bins, bin, counts, 1)
    counts[bin] += 1
  }
}

// The bins that get a pool's leftover counts.
fn lucky_bins(detector: Detector, bins: [Size], phase: Size, leftover: Size) -> List<Size> {
  proved require leftover < bins.size and is_rising(bins)
  claim never panics
  claim result.size == leftover and every bin in result { bins.has(bin) }
  claim every bin in bins { result.count_of(bin) <= 1 }

  if leftover == 0 { return [] }
  var turns = copy bins
  turns.sort_by_int(bin => dither(detector, bin))
  first = phase % bins.size
  var lucky = turns[first..] + turns[..first]
  lucky.truncate(leftover)
  lucky
}

// A bin's place on a circle of 2^32 steps. Each axis goes round it by a fraction that's far from
// any simple one, so an arc has a fair share of every energy, angle and box. A pattern in the bins'
// numbers can't do that, as it lines up with the axes for pools of some sizes.
//
// The fractions came from a search for three that don't keep in step with each other, even where
// the pool has gaps that repeat every 2 to 6 bins. Most do, the golden ratio and √7 among them.
fn dither(detector: Detector, bin: Size) -> Int {
  (energy, azimuth, elevation) = detector.place(bin)
  u32.wrap(energy) *% 0x4b95_db99
    +% u32.wrap(azimuth) *% 0x21d4_cb68
    +% u32.wrap(elevation) *% 0x705c_4ceb
}

// Steps of about 0.618 of a circle cover it most evenly.
fn scattering_stride(size: Size) -> Size {
  var stride = size * 55 / 89
  while stride < size and not scatters(stride, size) { stride += 1 }
  stride
}

// Whether these steps visit every place on a circle before they repeat, and never bunch up on the
// way. They bunch up if Euclid's algorithm meets a large quotient.
fn scatters(stride: Size, size: Size) -> Bool {
  var larger = size, smaller = stride
  while smaller > 0 {
    decreases smaller

    if larger / smaller > 5 { return false }
    (larger, smaller) = (smaller, larger % smaller)
  }

  larger == 1
}
