// Rebuilds a sweep from its packet, on the ground.
//
// A packet's fields are the sweep's total, the dead bins' total, and then a tree that starts with
// the whole detector as its block. Each node is either
//
//   0, and the level of its count   a pool, of the live bins in the block that no earlier pool has
//   1, and a split                  followed by the node for the inside, and then that for the rest

import ./detector { Detector }
import ./packet { BadPacket, Reader }
import ./scale { Count, Level }
import ./sharing { share_total, spread }
import ./split { Block, whole }

// Live bins that were merged, in rising order, and their combined count. The count divided by the
// number of bins is the best estimate for each of them.
pub data Pool { bins: List<Size>, count: Count }

pub data Sweep {
  // The exact sum of the live bins, from before compression.
  total: Count,
  // The exact sum of what the dead bins reported, which isn't part of `total` or `counts`.
  dead_total: Count,
  // An approximate count for each bin, in the order of `Detector.bin`.
  counts: List<Int>,
  pools: List<Pool>,
}

pub fn decode(detector: Detector, packet: [u8]) -> Sweep fails BadPacket {
  var reader = Reader(packet, detector.fingerprint)
  total = reader.get_number()
  dead_total = reader.get_number()
  (groups, levels) = read_tree(detector, edit reader)
  reader.finish()
  shares = share_total(total, levels) else fail :malformed

  var counts = List.filled(detector.bins(), 0), pools = List<Pool>()
  for at, bins in take groups {
    invariant counts.sum() == shares[..at].sum()
    invariant every count in counts { 0 <= count <= shares[..at].sum() }

    spread(shares[at], bins, total, edit counts)
    pools.push(Pool { bins, count: shares[at] })
  }

  Sweep { total, dead_total, counts, pools }
}

// Returns each pool's bins, and its level.
fn read_tree(detector: Detector, edit reader: Reader) -> (List<List<Size>>, List<Level>)
    fails BadPacket {
  claim if succeeds { result.0.size == result.1.size }
  claim if succeeds {
    every bins in result.0 {
      bins.size > 0 and every bin in bins { detector.is_live(bin) }
    }
  }

  var groups = List<List<Size>>(), levels = List<Level>()
  var is_taken = copy detector.is_dead
  var unread: List<Block> = [whole(detector)]
  while unread.pop() is some(block) {
    invariant every each in unread { each.is_part_of(detector) }
    invariant every bin, is_dead in detector.is_dead {
      if is_dead { is_taken[bin] }
    }

    if reader.get(1) == 1 {
      split = block.read_split(edit reader)
      unread.push(block.rest(split))
      unread.push(block.inside(split))
    } else {
      bins = take_bins(detector, block, edit is_taken)
      if bins.is_empty() { fail :malformed }
      groups.push(bins)
      levels.push(Level.of(reader.get_number()) else fail :malformed)
    }
  }

  (groups, levels)
}

fn take_bins(detector: Detector, block: Block, edit is_taken: [Bool]) -> List<Size> {
  proved require block.is_part_of(detector) and is_taken.size == detector.bins()
  claim every bin in result { bin < is_taken.size and not (old is_taken)[bin] }
  claim every bin in 0..is_taken.size {
    is_taken[bin] == ((old is_taken)[bin] or block.has(detector, bin))
  }

  var bins = List<Size>()
  for bin in block.bins(detector) {
    invariant _rest.block == block and identical(_rest.detector, detector)
    invariant every each in bins { each < _rest.position() and not (old is_taken)[each] }
    invariant every each in 0..is_taken.size {
      is_taken[each]
        == ((old is_taken)[each] or each < _rest.position() and block.has(detector, each))
    }

    decreases detector.bins() - _rest.position()

    if not is_taken[bin] {
      is_taken[bin] = true
      bins.push(bin)
    }
  }

  bins
}
