// Rebuilds a sweep from its packet, on the ground.

part proofs/decoder

import ./apportion { apportion }
import ./detector { Detector, bins_have_places }
import ./lists { filter_twice, is_rising, rising_is_filter, sum_over }
import ./message { Entry, Message, entry_code, is_tree, pools_of, tree_code }
import ./packet { BadPacket, Reader, padding }
import ./scale { Count, Level, highest, level_of, lowest, range_has_one_level }
import ./sharing { keeps_to_middles, phase_for, share_total, shift_for, spread }
import ./split { Block, split_covers_block, whole }

// Live bins that were merged, in rising order, and their combined count and exposure. The count
// divided by the exposure is the best estimate of each bin's rate.
pub data Pool { bins: List<Size>, count: Count, exposure: Int }

pub data Sweep {
  // The exact sum of the live bins, from before compression.
  total: Count,
  // The exact sum of what the dead bins reported, which isn't part of `total` or `counts`.
  dead_total: Count,
  // An approximate count for each bin, in the order of `Detector.bin`.
  counts: List<Int>,
  pools: List<Pool>,
}

// Whether the sweep has the message's totals and pools, each with a count in its level's range.
pub spec fn agrees_with(sweep: Sweep, message: Message) -> Bool {
  sent = pools_of(message.tree)
  sweep.total == message.total
    and sweep.dead_total == message.dead_total
    and sweep.pools.size == sent.size
    and every at, pool in sweep.pools {
      pool.bins == sent[at].bins and lowest(sent[at].level) <= pool.count <= highest(sent[at].level)
    }
}

// Whether the pools' counts follow the rule for rounding, each in the range that it lies in.
pub spec fn follow_rounding_rule(pools: [Pool]) -> Bool {
  keeps_to_middles(pools.map(pool => level_of(pool.count)), pools.map(pool => pool.count))
}

// Whether a bin's count is less than one from its share of its pool's.
spec fn is_near_share(detector: Detector, pool: Pool, bin: Int, count: Int) -> Bool {
  (count * pool.exposure - pool.count * detector.exposure(bin)).abs() < pool.exposure
}

pub fn decode(detector: Detector, packet: [u8], number: Int?) -> Sweep fails BadPacket {
  claim never panics
  claim terminates
  claim if succeeds { result.counts.sum() == result.total }
  claim if succeeds { follow_rounding_rule(result.pools) }
  claim if succeeds {
    pools_each_live_bin(detector, result.pools.map(pool => pool.bins))
  }

  claim every message: Message {
    if message.is_sent_as(detector, packet) { succeeds and agrees_with(result, message) }
  }

  var reader = Reader(packet, detector.fingerprint)
  total = reader.get_number()
  dead_total = reader.get_number()
  prove every message: Message {
    if message.is_sent_as(detector, packet) {
      total == message.total
        and dead_total == message.dead_total
        and reader.unread() == tree_code(message.tree) + padding(message.code())
        and is_next(detector, reader, message.tree)
    }
  }

  (groups, levels) = read_tree(detector, edit reader)
  reader.finish()
  (counts, pools) = fill_pools(detector, total, groups, levels, number) else fail :malformed
  Sweep { total, dead_total, counts, pools }
}

// Returns each bin's count and the pools, or none if the total is out of the levels' reach.
fn fill_pools(
  detector: Detector,
  total: Count,
  take groups: List<List<Size>>,
  levels: [Level],
  number: Int?,
) -> (List<Int>, List<Pool>)? {
  proved require groups.size == levels.size and are_apart(detector, groups)
  claim (result is not none) == (levels.sum(lowest) <= total <= levels.sum(highest))
  claim if result is some((counts, pools)) {
    counts.size == detector.bins()
      and counts.sum() == total
      and (every count in counts { count >= 0 })
      and (every bin in 0..counts.size { detector.is_live(bin) or counts[bin] == 0 })
      and pools.size == levels.size
      and every at, pool in pools {
        pool.bins == (old groups)[at]
          and pool.count == pool.bins.sum(bin => counts[bin])
          and (every bin in pool.bins { is_near_share(detector, pool, bin, counts[bin]) })
          and lowest(levels[at]) <= pool.count <= highest(levels[at])
      }
  }

  claim if result is some((_, pools)) { follow_rounding_rule(pools) }
  claim if result is some((_, pools)) {
    share_total(total, levels) == pools.map(pool => pool.count)
  }

  shares = try share_total(total, levels)
  var counts = List.filled(detector.bins(), 0), pools = List<Pool>()
  for at, bins in take groups {
    invariant counts.sum() == shares[..at].sum()
    invariant every count in counts { 0 <= count <= shares[..at].sum() }

    // The groups so far have become pools, each with its share of the total.
    invariant pools.size == at
    invariant every i in 0..at {
      pools[i].bins == (old groups)[i] and pools[i].count == shares[i]
    }

    invariant every i, group in old groups {
      sum_over(group, counts) == if i < at { shares[i] } else { 0 }
    }

    invariant every i, group in old groups {
      every bin in group {
        if i < at { is_near_share(detector, pools[i], bin, counts[bin]) } else { counts[bin] == 0 }
      }
    }

    spec before = counts
    if detector.ratios is some(ratios) {
      parts = apportion(detector, ratios, shares[at], bins, total, number)
      for place, bin in bins { counts[bin] = parts[place] }
    } else {
      var phase = phase_for(shares[at], bins.size, total)
      if number is some(sweep_number) { phase += shift_for(sweep_number, bins) }
      spread(detector, shares[at], bins, phase, edit counts)
    }

    prove every i, group in old groups {
      i == at or sum_over(group, counts) == sum_over(group, before)
    } by {
      if i != at {
        sum_same(group, bin => counts.get(bin) else 0, bin => before.get(bin) else 0)
      }
    }

    pools.push(Pool { exposure: detector.exposure_of(bins), bins, count: shares[at] })
  }

  prove every at, pool in pools { level_of(pool.count) == levels[at] } by {
    range_has_one_level(levels[at], pool.count)
  }

  prove pools.map(pool => level_of(pool.count)) == levels
    and pools.map(pool => pool.count) == shares
  (counts, pools)
}

// Returns each pool's bins, and its level.
fn read_tree(detector: Detector, edit reader: Reader) -> (List<List<Size>>, List<Level>)
    fails BadPacket {
  claim if succeeds {
    result.0.size == result.1.size and are_apart(detector, result.0)
  }

  claim if succeeds { pools_each_live_bin(detector, result.0) }
  claim every message: Message {
    if is_next(detector, old reader, message.tree) {
      succeeds
        and are_pools_of(message.tree, result.0, result.1)
        and reader.has_read(old reader, tree_code(message.tree))
    }
  }

  spec var done = 0
  var groups = List<List<Size>>(), levels = List<Level>()
  var is_taken = copy detector.is_dead
  var unread: List<Block> = [whole(detector)]
  proof bins_have_places(detector)
  while unread.pop() is some(block) {
    invariant every each in unread { each.is_part_of(detector) }
    invariant is_taken.size == detector.bins() and are_apart(detector, groups)
    invariant every bins in groups {
      every bin in bins { is_taken[bin] }
    }

    invariant every bin, is_dead in detector.is_dead {
      if is_dead { is_taken[bin] }
    }

    invariant every bin in 0..is_taken.size {
      groups.count(bins => bins.has(bin))
        == if is_taken[bin] and not detector.is_dead[bin] { 1 } else { 0 }
    }

    invariant every bin in 0..is_taken.size {
      is_taken[bin] or unread.count(each => each.has(detector, bin)) > 0
    }

    invariant every message: Message {
      if is_next(detector, old reader, message.tree) {
        has_reached(detector, message.tree, done, unread, free_bins(is_taken))
          and are_pools_of(message.tree[..done], groups, levels)
          and reader.has_read(old reader, tree_code(message.tree[..done]))
      }
    }

    prove every message: Message {
      if is_next(detector, old reader, message.tree) {
        is_step(detector, message.tree, done, block, unread, free_bins(is_taken))
          and reader.starts_with(entry_code(message.tree[done]))
      }
    } by {
      takes_step(detector, message.tree, done, block, unread, free_bins(is_taken))
    }

    spec done += 1
    if reader.get(1) == 1 {
      split = block.read_split(edit reader)
      proof split_covers_block(detector, block, split)
      unread.push(block.rest(split))
      unread.push(block.inside(split))
    } else {
      bins = take_bins(detector, block, edit is_taken)
      if bins.is_empty() { fail :malformed }
      groups.push(bins)
      levels.push(Level.of(reader.get_number()) else fail :malformed)
    }
  }

  (groups, levels)
}

fn take_bins(detector: Detector, block: Block, edit is_taken: [Bool]) -> List<Size> {
  proved require block.is_part_of(detector) and is_taken.size == detector.bins()
  claim result == block.within(detector, free_bins(old is_taken))
  claim free_bins(is_taken) == block.outside(detector, free_bins(old is_taken))
  claim is_rising(result) and every bin in result { bin < is_taken.size }
  claim every bin in 0..is_taken.size {
    result.has(bin) == (block.has(detector, bin) and not (old is_taken)[bin])
  }

  claim every bin in 0..is_taken.size {
    is_taken[bin] == ((old is_taken)[bin] or block.has(detector, bin))
  }

  var bins = List<Size>()
  for (start, end) in block.rows(detector) {
    // The rows so far have been taken, and no bin of the block lies between two of them.
    invariant has_taken(detector, block, _rest.position(), old is_taken, is_taken, bins)
    decreases detector.bins() - _rest.position()

    for bin in start..end {
      invariant has_taken(detector, block, bin, old is_taken, is_taken, bins)

      if not is_taken[bin] {
        is_taken[bin] = true
        bins.push(bin)
      }
    }
  }

  proof takes_free_bins(detector, block, old is_taken, is_taken, bins)
  bins
}
