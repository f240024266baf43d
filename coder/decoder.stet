// Rebuilds a sweep from its packet, on the ground.

part proofs/decoder

import ./apportion { is_near }
import ./detector { Detector, bins_have_places }
import ./lists { adds_to_sum, filter_twice, is_rising, rising_is_filter, rising_is_short, sum_over }
import ./message { Entry, Message, entry_code, is_tree, pools_of, tree_code }
import ./packet { BadPacket, Reader, padding }
import ./rounding { keeps_to_middles, share_total }
import ./scale { Count, Level, highest, level_of, lowest, range_has_one_level }
import ./sharing { share_count }
import ./split { Block, split_covers_block, whole }

// Live bins that were merged, in rising order, and their combined count and exposure. The count
// divided by the exposure is the best estimate of each bin's rate.
pub data Pool { bins: List<Size>, count: Count, exposure: Int }

pub data Sweep {
  // The exact sum of the live bins, from before compression.
  total: Count,
  // The exact sum of what the dead bins reported, which isn't part of `total` or `counts`.
  dead_total: Count,
  // An approximate count for each bin, in the order of `Detector.bin`.
  counts: List<Int>,
  pools: List<Pool>,
}

// Whether the sweep has the message's totals and pools, each with a count in its level's range.
pub spec fn agrees_with(sweep: Sweep, message: Message) -> Bool {
  sent = pools_of(message.tree)
  sweep.total == message.total
    and sweep.dead_total == message.dead_total
    and sweep.pools.size == sent.size
    and every at, pool in sweep.pools {
      pool.bins == sent[at].bins and lowest(sent[at].level) <= pool.count <= highest(sent[at].level)
    }
}

// Whether the pools' counts follow the rule for rounding, each in the range that it lies in.
pub spec fn follow_rounding_rule(pools: [Pool]) -> Bool {
  keeps_to_middles(pools.map(pool => level_of(pool.count)), pools.map(pool => pool.count))
}

// Whether the pool has its bins' exposure, and each is less than one count from its share.
spec fn is_shared_out(detector: Detector, pool: Pool, counts: [Int]) -> Bool {
  pool.exposure == pool.bins.sum(bin => detector.exposure(bin)) and every bin in pool.bins {
    bin < counts.size and is_near(counts[bin], pool.count, detector.exposure(bin), pool.exposure)
  }
}

pub fn decode(detector: Detector, packet: [u8], number: Int?) -> Sweep fails BadPacket {
  claim never panics
  claim terminates
  claim if succeeds { result.counts.sum() == result.total }
  claim if succeeds { follow_rounding_rule(result.pools) }
  claim if succeeds {
    pools_each_live_bin(detector, result.pools.map(pool => pool.bins))
  }

  claim every message: Message {
    if message.is_sent_as(detector, packet) { succeeds and agrees_with(result, message) }
  }

  var reader = Reader(packet, detector.fingerprint)
  total = reader.get_number()
  dead_total = reader.get_number()
  prove every message: Message {
    if message.is_sent_as(detector, packet) {
      total == message.total
        and dead_total == message.dead_total
        and reader.unread() == tree_code(message.tree) + padding(message.code())
        and is_next(detector, reader, message.tree)
    }
  }

  (groups, levels) = read_tree(detector, edit reader)
  reader.finish()
  (counts, pools) = fill_pools(detector, total, groups, levels, number) else fail :malformed
  Sweep { total, dead_total, counts, pools }
}

// Returns each bin's count and the pools, or none if the total is out of the levels' reach.
fn fill_pools(
  detector: Detector,
  total: Count,
  take groups: List<List<Size>>,
  levels: [Level],
  number: Int?,
) -> (List<Int>, List<Pool>)? {
  proved require groups.size == levels.size and are_apart(detector, groups)
  claim (result is not none) == (levels.sum(lowest) <= total <= levels.sum(highest))
  claim if result is some((counts, pools)) {
    counts.size == detector.bins()
      and counts.sum() == total
      and (every count in counts { count >= 0 })
      and (every bin in 0..counts.size { detector.is_live(bin) or counts[bin] == 0 })
      and pools.size == levels.size
      and every at, pool in pools {
        pool.bins == (old groups)[at]
          and pool.count == pool.bins.sum(bin => counts[bin])
          and is_shared_out(detector, pool, counts)
          and lowest(levels[at]) <= pool.count <= highest(levels[at])
      }
  }

  claim if result is some((_, pools)) { follow_rounding_rule(pools) }
  claim if result is some((_, pools)) {
    share_total(total, levels) == pools.map(pool => pool.count)
  }

  shares = try share_total(total, levels)
  var counts = List.filled(detector.bins(), 0), pools = List<Pool>()
  for at, bins in take groups {
    invariant counts.sum() == shares[..at].sum()

    // The groups so far have become pools, each with its share of the total, which its bins share.
    invariant pools.size == at
    invariant every i in 0..at {
      pools[i].bins == (old groups)[i] and pools[i].count == shares[i]
    }

    invariant every pool in pools { is_shared_out(detector, pool, counts) }
    invariant every i, group in old groups {
      sum_over(group, counts) == if i < at { shares[i] } else { 0 }
    }

    invariant every i, group in old groups {
      every bin in group { i < at or counts[bin] == 0 }
    }

    spec before = counts
    proof rising_is_short(bins, detector.bins())
    pool = Pool { exposure: detector.exposure_of(bins), bins, count: shares[at] }
    fill_pool(detector, pool, total, number, edit counts)
    prove every i, group in old groups {
      i == at or sum_over(group, counts) == sum_over(group, before)
    } by {
      if i != at {
        sum_same(group, bin => counts.get(bin) else 0, bin => before.get(bin) else 0)
      }
    }

    pools.push(pool)
  }

  prove every at, pool in pools { level_of(pool.count) == levels[at] } by {
    range_has_one_level(levels[at], pool.count)
  }

  prove pools.map(pool => level_of(pool.count)) == levels
    and pools.map(pool => pool.count) == shares
  (counts, pools)
}

// Gives each of a pool's bins its part of the pool's count.
fn fill_pool(detector: Detector, pool: Pool, total: Count, number: Int?, edit counts: [Int]) {
  proved require counts.size == detector.bins() and every each in counts { 0 <= each < 1 << 48 }
  proved require 0 < pool.bins.size <= detector.bins() and is_rising(pool.bins)
  proved require every bin in pool.bins { detector.is_live(bin) and counts[bin] == 0 }
  proved require pool.exposure == pool.bins.sum(bin => detector.exposure(bin))
  claim never panics
  claim is_shared_out(detector, pool, counts)
  claim counts.sum() == (old counts).sum() + pool.count
  claim sum_over(pool.bins, counts) == sum_over(pool.bins, old counts) + pool.count
  claim every bin in 0..counts.size { 0 <= counts[bin] - (old counts)[bin] <= pool.count }
  claim every bin in 0..counts.size { pool.bins.has(bin) or counts[bin] == (old counts)[bin] }

  parts = share_count(detector, pool.count, pool.bins, total, number)
  for at, bin in pool.bins {
    invariant counts.sum() == (old counts).sum() + parts[..at].sum()
    invariant sum_over(pool.bins, counts) == sum_over(pool.bins, old counts) + parts[..at].sum()
    invariant every i, each in pool.bins {
      counts[each] == if i < at { parts[i] } else { 0 }
    }

    proof adds_to_sum(pool.bins, bin, counts, parts[at])
    counts[bin] = parts[at]
  }
}

// Returns each pool's bins, and its level.
fn read_tree(detector: Detector, edit reader: Reader) -> (List<List<Size>>, List<Level>)
    fails BadPacket {
  claim if succeeds {
    result.0.size == result.1.size and are_apart(detector, result.0)
  }

  claim if succeeds { pools_each_live_bin(detector, result.0) }
  claim every message: Message {
    if is_next(detector, old reader, message.tree) {
      succeeds
        and are_pools_of(message.tree, result.0, result.1)
        and reader.has_read(old reader, tree_code(message.tree))
    }
  }

  spec var done = 0
  var groups = List<List<Size>>(), levels = List<Level>()
  var is_taken = copy detector.is_dead
  var unread: List<Block> = [whole(detector)]
  proof bins_have_places(detector)
  while unread.pop() is some(block) {
    invariant every each in unread { each.is_part_of(detector) }
    invariant is_taken.size == detector.bins() and are_apart(detector, groups)
    invariant every bins in groups {
      every bin in bins { is_taken[bin] }
    }

    invariant every bin, is_dead in detector.is_dead {
      if is_dead { is_taken[bin] }
    }

    invariant every bin in 0..is_taken.size {
      groups.count(bins => bins.has(bin))
        == if is_taken[bin] and not detector.is_dead[bin] { 1 } else { 0 }
    }

    invariant every bin in 0..is_taken.size {
      is_taken[bin] or unread.count(each => each.has(detector, bin)) > 0
    }

    invariant every message: Message {
      if is_next(detector, old reader, message.tree) {
        has_reached(detector, message.tree, done, unread, free_bins(is_taken))
          and are_pools_of(message.tree[..done], groups, levels)
          and reader.has_read(old reader, tree_code(message.tree[..done]))
      }
    }

    prove every message: Message {
      if is_next(detector, old reader, message.tree) {
        is_step(detector, message.tree, done, block, unread, free_bins(is_taken))
          and reader.starts_with(entry_code(message.tree[done]))
      }
    } by {
      takes_step(detector, message.tree, done, block, unread, free_bins(is_taken))
    }

    spec done += 1
    if reader.get(1) == 1 {
      split = block.read_split(edit reader)
      proof split_covers_block(detector, block, split)
      unread.push(block.rest(split))
      unread.push(block.inside(split))
    } else {
      bins = take_bins(detector, block, edit is_taken)
      if bins.is_empty() { fail :malformed }
      groups.push(bins)
      levels.push(Level.of(reader.get_number()) else fail :malformed)
    }
  }

  (groups, levels)
}

fn take_bins(detector: Detector, block: Block, edit is_taken: [Bool]) -> List<Size> {
  proved require block.is_part_of(detector) and is_taken.size == detector.bins()
  claim result == block.within(detector, free_bins(old is_taken))
  claim free_bins(is_taken) == block.outside(detector, free_bins(old is_taken))
  claim is_rising(result) and every bin in result { bin < is_taken.size }
  claim every bin in 0..is_taken.size {
    result.has(bin) == (block.has(detector, bin) and not (old is_taken)[bin])
  }

  claim every bin in 0..is_taken.size {
    is_taken[bin] == ((old is_taken)[bin] or block.has(detector, bin))
  }

  var bins = List<Size>()
  for (start, end) in block.rows(detector) {
    // The rows so far have been taken, and no bin of the block lies between two of them.
    invariant has_taken(detector, block, _rest.position(), old is_taken, is_taken, bins)
    decreases detector.bins() - _rest.position()

    for bin in start..end {
      invariant has_taken(detector, block, bin, old is_taken, is_taken, bins)

      if not is_taken[bin] {
        is_taken[bin] = true
        bins.push(bin)
      }
    }
  }

  proof takes_free_bins(detector, block, old is_taken, is_taken, bins)
  bins
}
