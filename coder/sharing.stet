// Shares a sweep's exact total among its pools, and a pool's count among its bins.

import ./detector { Detector }
import ./lists { adds_to_sum, is_rising, sum_over }
import ./scale { Count, Level, highest, lowest }

// Whether each count is at a middle of its range, but for those that make up the total. They all
// lean the same way, and take their turns from the highest range down.
pub spec fn keeps_to_middles(levels: [Level], counts: [Int]) -> Bool {
  counts.size == levels.size and every i, level in levels {
    way = lean(level, counts[i])
    way == 0 or every j, other in levels {
      lean(other, counts[j]) != -way
        and (other <= level or counts[j] == range_end(other, way))
        // Of two pools with the same range, at most one stops part of the way.
        and if j != i and other == level and lean(other, counts[j]) == way {
          counts[i] == range_end(level, way) or counts[j] == range_end(level, way)
        }
    }
  }
}

// This is 1 above the middle of the level's range, -1 below it, and 0 at a middle.
spec fn lean(level: Level, count: Int) -> Int {
  twice_off = 2 * count - lowest(level) - highest(level)
  if twice_off > 1 { 1 } else if twice_off < -1 { -1 } else { 0 }
}

spec fn range_end(level: Level, way: Int) -> Int {
  if way > 0 { highest(level) } else { lowest(level) }
}

// Chooses a count in each level's range, so that they add up to the total. Each starts at its
// middle, and what's over or short goes to the highest ranges, where it matters least. Returns none
// if the total is out of their reach.
pub fn share_total(total: Count, levels: [Level]) -> List<Count>? {
  claim (result is not none) == (levels.sum(lowest) <= total <= levels.sum(highest))
  claim if result is some(counts) {
    counts.size == levels.size
      and counts.sum() == total
      and every i in 0..levels.size { lowest(levels[i]) <= counts[i] <= highest(levels[i]) }
  }

  claim if result is some(counts) { keeps_to_middles(levels, counts) }

  var counts = middles(total, levels)
  var missing = total - counts.sum(count => i128(count))
  spec way = missing.sign()

  var order = List.filled_by(levels.size, at => at)
  order.sort_by_int(at => -levels[at])
  for done, at in order {
    invariant counts.size == levels.size and counts.sum() + missing == total
    invariant missing == 0 or missing.sign() == way
    invariant every i, level in levels { lowest(level) <= counts[i] <= highest(level) }
    invariant every i, level in levels {
      lean(level, counts[i]) == 0 or lean(level, counts[i]) == way
    }

    invariant every i, level in levels { order[..done].has(i) or lean(level, counts[i]) == 0 }
    invariant every i in order[..done] { missing == 0 or counts[i] == range_end(levels[i], way) }
    invariant keeps_to_middles(levels, counts)

    wanted = counts[at] + missing
    counts[at] = Count(wanted.clamp(lowest(levels[at]), highest(levels[at])))
    missing = wanted - counts[at]
  }

  if missing == 0 { counts } else { none }
}

// The middle of each level's range. Ranges that have two take the lower and the upper by turns, so
// that their halves don't pile up in the highest pool.
fn middles(total: Count, levels: [Level]) -> List<Count> {
  claim result.size == levels.size
  claim every i, level in levels {
    lean(level, result[i]) == 0 and lowest(level) <= result[i] <= highest(level)
  }

  var counts = List<Count>(), carry = first_carry(total, levels)
  for at, level in levels {
    invariant counts.size == at and 0 <= carry <= 1
    invariant every i in 0..at {
      lean(levels[i], counts[i]) == 0 and lowest(levels[i]) <= counts[i] <= highest(levels[i])
    }

    doubled = lowest(level) + highest(level) + carry
    counts.push(doubled / 2)
    carry = doubled % 2
  }

  counts
}

// Returns 0 or 1, each about as often over many sweeps. The sweep's number and the dead bins' total
// mustn't change a pool's count, so this goes by the total and the levels alone.
//
// The total goes round a circle in steps of √2 - 1. Its lowest bit wouldn't do, as that can keep in
// step with `phase_for`, and never changes if an instrument counts in twos.
fn first_carry(total: Count, levels: [Level]) -> Int {
  claim 0 <= result <= 1

  var place = u32(0)
  for level in levels { place = (place +% u32(level)) *% 0x9e37_79b9 }
  (place +% u32.wrap(total) *% 0x6a09_e667) >> 31
}

// Whose turn it is, among a pool's bins, for the first leftover count. That moves with the sweep's
// total, so that leftover counts don't build up when sweeps are added together.
//
// If the pool has all the counts, how many are left over moves with the total too, and the two
// could keep in step. So each total then starts where the one below it ended.
pub fn phase_for(count: Count, bins: Size, total: Count) -> Size {
  require bins > 0
  claim never panics

  turns = if count == total {
    i128(total) * (total - 1) / 2
  } else {
    i128(total) * scattering_stride(bins)
  }

  Size(turns.floor_mod(bins))
}

// Adds a pool's count to its bins, as evenly as whole numbers allow. They take turns for what's
// left over, starting at `phase`.
pub fn spread(detector: Detector, count: Count, bins: [Size], phase: Size, edit counts: [Int]) {
  require bins.size > 0
  proved require is_rising(bins) and every bin in bins { bin < counts.size }
  proved require every each in counts { 0 <= each < 1 << 48 }
  claim never panics
  claim counts.sum() == (old counts).sum() + count
  claim sum_over(bins, counts) == sum_over(bins, old counts) + count
  claim every bin in 0..counts.size { 0 <= counts[bin] - (old counts)[bin] <= count }
  claim every bin in 0..counts.size { bins.has(bin) or counts[bin] == (old counts)[bin] }
  claim every bin in bins {
    0 <= counts[bin] - (old counts)[bin] - count / bins.size <= min(count % bins.size, 1)
  }

  share = count / bins.size
  for done, bin in bins {
    invariant counts.sum() == (old counts).sum() + done * share
    invariant every i in 0..counts.size { counts[i] <= (old counts)[i] + done * share }
    invariant every i in 0..bins.size {
      counts[bins[i]] == (old counts)[bins[i]] + if i < done { share } else { 0 }
    }

    counts[bin] += share
  }

  lucky = lucky_bins(detector, bins, phase, count % bins.size)
  for done, bin in lucky {
    invariant counts.sum() == (old counts).sum() + bins.size * share + done
    invariant every i in 0..counts.size { counts[i] <= (old counts)[i] + bins.size * share + done }
    invariant sum_over(bins, counts) == sum_over(bins, old counts) + bins.size * share + done
    invariant every each in bins {
      counts[each] == (old counts)[each] + share + lucky[..done].count_of(each)
    }

    proof adds_to_sum(bins, bin, counts, 1)
    counts[bin] += 1
  }
}

// The bins that get a pool's leftover counts.
fn lucky_bins(detector: Detector, bins: [Size], phase: Size, leftover: Size) -> List<Size> {
  proved require leftover < bins.size and is_rising(bins)
  claim never panics
  claim result.size == leftover and every bin in result { bins.has(bin) }
  claim every bin in bins { result.count_of(bin) <= 1 }

  if leftover == 0 { return [] }
  var turns = copy bins
  turns.sort_by_int(bin => dither(detector, bin))
  first = phase % bins.size
  var lucky = turns[first..] + turns[..first]
  lucky.truncate(leftover)
  lucky
}

// A bin's place on a circle of 2^32 steps. Each axis goes round it by a fraction that's far from
// any simple one, so an arc has a fair share of every energy, angle and box. A pattern in the bins'
// numbers can't do that, as it lines up with the axes for pools of some sizes.
//
// The fractions came from a search for three that don't keep in step with each other, even where
// the pool has gaps that repeat every 2 to 6 bins. Most do, the golden ratio and √7 among them.
fn dither(detector: Detector, bin: Size) -> Int {
  (energy, azimuth, elevation) = detector.place(bin)
  u32.wrap(energy) *% 0x4b95_db99
    +% u32.wrap(azimuth) *% 0x21d4_cb68
    +% u32.wrap(elevation) *% 0x705c_4ceb
}

// Steps of about 0.618 of a circle cover it most evenly.
fn scattering_stride(size: Size) -> Size {
  var stride = size * 55 / 89
  while stride < size and not scatters(stride, size) { stride += 1 }
  stride
}

// Whether these steps visit every place on a circle before they repeat, and never bunch up on the
// way. They bunch up if Euclid's algorithm meets a large quotient.
fn scatters(stride: Size, size: Size) -> Bool {
  var larger = size, smaller = stride
  while smaller > 0 {
    decreases smaller

    if larger / smaller > 5 { return false }
    (larger, smaller) = (smaller, larger % smaller)
  }

  larger == 1
}
