// Shares a sweep's exact total among its pools, by choosing each one's count from its range.

import ./scale { Count, Level, highest, lowest }

// Whether each count is at a middle of its range, but for those that make up the total. They all
// go the same way, and take their turns from the highest range down.
pub spec fn keeps_to_middles(levels: [Level], counts: [Int]) -> Bool {
  counts.size == levels.size and every i, level in levels {
    way = side_of_middle(level, counts[i])
    way == 0 or every j, other in levels {
      side_of_middle(other, counts[j]) != -way
        and (other <= level or counts[j] == range_end(other, way))
        // Of two pools with the same range, at most one stops part of the way.
        and if j != i and other == level and side_of_middle(other, counts[j]) == way {
          counts[i] == range_end(level, way) or counts[j] == range_end(level, way)
        }
    }
  }
}

// This is 1 above the middle of the level's range, -1 below it, and 0 at a middle.
spec fn side_of_middle(level: Level, count: Int) -> Int {
  twice_off = 2 * count - lowest(level) - highest(level)
  if twice_off > 1 { 1 } else if twice_off < -1 { -1 } else { 0 }
}

spec fn range_end(level: Level, way: Int) -> Int {
  if way > 0 { highest(level) } else { lowest(level) }
}

// Chooses a count in each level's range, so that they add up to the total. Each starts at its
// middle, and what's over or short goes to the highest ranges, where it matters least. Returns none
// if the total is out of their reach.
pub fn share_total(total: Count, levels: [Level]) -> List<Count>? {
  claim (result is not none) == (levels.sum(lowest) <= total <= levels.sum(highest))
  claim if result is some(counts) {
    counts.size == levels.size
      and counts.sum() == total
      and every i in 0..levels.size { lowest(levels[i]) <= counts[i] <= highest(levels[i]) }
  }

  claim if result is some(counts) { keeps_to_middles(levels, counts) }

  var counts = middles(total, levels)
  var missing = total - counts.sum(count => i128(count))
  spec way = missing.sign()

  var order = List.filled_by(levels.size, at => at)
  order.sort_by_int(at => -levels[at])
  for done, at in order {
    invariant counts.size == levels.size and counts.sum() + missing == total
    invariant missing == 0 or missing.sign() == way
    invariant every i, level in levels { lowest(level) <= counts[i] <= highest(level) }
    invariant every i, level in levels {
      side_of_middle(level, counts[i]) == 0 or side_of_middle(level, counts[i]) == way
    }

    invariant every i, level in levels {
      order[..done].has(i) or side_of_middle(level, counts[i]) == 0
    }

    invariant every i in order[..done] { missing == 0 or counts[i] == range_end(levels[i], way) }
    invariant keeps_to_middles(levels, counts)

    wanted = counts[at] + missing
    counts[at] = Count(wanted.clamp(lowest(levels[at]), highest(levels[at])))
    missing = wanted - counts[at]
  }

  if missing == 0 { counts } else { none }
}

// The middle of each level's range. Ranges that have two take the lower and the upper by turns, so
// that their halves don't pile up in the highest pool.
fn middles(total: Count, levels: [Level]) -> List<Count> {
  claim result.size == levels.size
  claim every i, level in levels {
    side_of_middle(level, result[i]) == 0 and lowest(level) <= result[i] <= highest(level)
  }

  var counts = List<Count>(), carry = first_carry(total, levels)
  for at, level in levels {
    invariant counts.size == at and 0 <= carry <= 1
    invariant every i in 0..at {
      side_of_middle(levels[i], counts[i]) == 0
        and lowest(levels[i]) <= counts[i] <= highest(levels[i])
    }

    doubled = lowest(level) + highest(level) + carry
    counts.push(doubled / 2)
    carry = doubled % 2
  }

  counts
}

// Returns 0 or 1, each about as often over many sweeps. The sweep's number and the dead bins' total
// mustn't change a pool's count, so this goes by the total and the levels alone.
//
// The total goes round a circle in steps of √2 - 1. Its lowest bit wouldn't do, as that can keep in
// step with `phase_for`, and never changes if an instrument counts in twos.
fn first_carry(total: Count, levels: [Level]) -> Int {
  claim 0 <= result <= 1

  var place = u32(0)
  for level in levels { place = (place +% u32(level)) *% 0x9e37_79b9 }
  (place +% u32.wrap(total) *% 0x6a09_e667) >> 31
}
