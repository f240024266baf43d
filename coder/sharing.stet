// Shares a sweep's exact total among its pools, and a pool's count among its bins.

import ./lists { adds_to_sum, is_rising, sum_over }
import ./scale { Count, Level, highest, lowest }

// Chooses a count in each level's range, so that they add up to the total. Each goes the same
// fraction of the way through its range. Returns none if the total is out of their reach.
pub fn share_total(total: Count, levels: [Level]) -> List<Count>? {
  claim (result is not none) == (levels.sum(lowest) <= total <= levels.sum(highest))
  claim if result is some(counts) {
    counts.size == levels.size
      and counts.sum() == total
      and every i in 0..levels.size { lowest(levels[i]) <= counts[i] <= highest(levels[i]) }
  }

  var least = i128(0), most = i128(0)
  for at, level in levels {
    invariant least == levels[..at].sum(lowest) and most == levels[..at].sum(highest)
    invariant most - least == levels[..at].sum(slack)

    least += lowest(level)
    most += highest(level)
  }

  if not (least <= total <= most) { return none }
  if least == most { return levels.map(lowest) }

  var counts = List<Count>(), carry = i128(0)
  for at, level in levels {
    invariant counts.size == at and 0 <= carry < most - least
    invariant every i in 0..at { lowest(levels[i]) <= counts[i] <= highest(levels[i]) }
    invariant (counts.sum() - levels[..at].sum(lowest)) * (most - least) + carry
      == (total - least) * levels[..at].sum(slack)

    due = (total - least) * slack(level) + carry
    extra = due / (most - least)
    prove 0 <= extra <= slack(level)
    counts.push(lowest(level) + Int(extra))
    carry = due % (most - least)
  }

  counts
}

fn slack(level: Level) -> Count { highest(level) - lowest(level) }

// Where a pool's leftover counts start. It moves with the sweep's total, so that they don't build
// up when sweeps are added together.
//
// If the pool has all the counts, how many are left over moves with the total too, and the two
// could keep in step. So each total then starts where the one below it ended.
pub fn phase_for(count: Count, bins: Size, total: Count) -> Size {
  require bins > 0
  claim never panics

  if count != total { return total }
  earlier = i128(total) * (total - 1) / 2
  Size(earlier.floor_mod(bins) * scattering_stride(bins) % bins)
}

// Adds a pool's count to its bins, as evenly as whole numbers allow.
//
// What's left over goes to bins that are scattered through the pool. Giving it to the first few, or
// to every nth, would show as a beam at one energy or angle. `phase` moves the pattern.
pub fn spread(count: Count, bins: [Size], phase: Size, edit counts: [Int]) {
  require bins.size > 0
  proved require is_rising(bins) and every bin in bins { bin < counts.size }
  proved require every each in counts { 0 <= each < 1 << 48 }
  claim never panics
  claim counts.sum() == (old counts).sum() + count
  claim sum_over(bins, counts) == sum_over(bins, old counts) + count
  claim every bin in 0..counts.size { 0 <= counts[bin] - (old counts)[bin] <= count }
  claim every bin in 0..counts.size { bins.has(bin) or counts[bin] == (old counts)[bin] }

  share = count / bins.size
  for done, bin in bins {
    invariant counts.sum() == (old counts).sum() + done * share
    invariant every i in 0..counts.size { counts[i] <= (old counts)[i] + done * share }
    invariant sum_over(bins, counts) == sum_over(bins, old counts) + done * share

    proof adds_to_sum(bins, done, counts, share)
    counts[bin] += share
  }

  stride = scattering_stride(bins.size)
  var at = phase % bins.size
  for done in 0..count % bins.size {
    invariant counts.sum() == (old counts).sum() + bins.size * share + done
    invariant every i in 0..counts.size { counts[i] <= (old counts)[i] + bins.size * share + done }
    invariant sum_over(bins, counts) == sum_over(bins, old counts) + bins.size * share + done

    proof adds_to_sum(bins, at, counts, 1)
    counts[bins[at]] += 1
    at = (at + stride) % bins.size
  }
}

// Steps of about 0.618 of a circle cover it most evenly, and ones that share no factor with its
// size visit every place before they repeat.
fn scattering_stride(size: Size) -> Size {
  var stride = size * 55 / 89
  while stride < size and stride.gcd(size) != 1 { stride += 1 }
  stride
}
