// What a packet says, for the proofs. The encoder claims to write a message that's true of the
// sweep, and the decoder claims to read any message that's valid.
//
// A packet's fields are the sweep's total, the dead bins' total, and then a tree that starts with
// the whole detector as its block. Each node is either
//
//   0, and the level of its count   a pool, of the live bins in the block that no earlier pool has
//   1, and a split                  followed by the node for the inside, and then that for the rest

part proofs/message

import ./detector { Detector }
import ./lists { filter_twice, sum_over }
import ./packet { field, is_packet_of, number_bits, number_code }
import ./scale { Count, Level, highest, level_of, lowest }
import ./split { Block, Split, box_divides_bins, split_covers_block, whole }

// A node of the tree. It's a pool if it has no split, and only then do its bins and level count.
pub spec data Entry { block: Block, split: Split?, bins: List<Int>, level: Level }

pub spec data Message { total: Count, dead_total: Count, tree: List<Entry> }

pub spec fn entry_code(entry: Entry) -> List<Int> {
  split = entry.split else return field(0, 1) + number_code(entry.level)
  if entry.block.allows(split) { field(1, 1) + entry.block.split_code(split) } else { [] }
}

pub spec fn tree_code(tree: [Entry]) -> [Int] { tree.flat_map(entry_code) }

pub spec fn pools_of(tree: [Entry]) -> [Entry] { tree.filter(entry => entry.split is none) }

// Whether the entries fill a stack of blocks, from its end, and pool all of the free bins.
pub spec fn is_tree(detector: Detector, blocks: [Block], free: [Int], tree: [Entry]) -> Bool {
  opaque

  decreases tree.size

  entry = tree.first() else return blocks.size == 0 and free.size == 0
  if blocks.last() != entry.block { return false }
  (block, others) = (entry.block, blocks[..blocks.size - 1])
  if entry.split is some(split) {
    return block.allows(split)
      and is_tree(detector, others + [block.rest(split), block.inside(split)], free, tree[1..])
  }

  entry.bins.size > 0
    and entry.bins == block.within(detector, free)
    and is_tree(detector, others, block.outside(detector, free), tree[1..])
}

pub spec fn Message.code(self) -> [Int] {
  number_code(@total) + number_code(@dead_total) + tree_code(@tree)
}

pub spec fn Message.is_valid(self, detector: Detector) -> Bool {
  levels = pools_of(@tree).map(pool => pool.level)
  is_tree(detector, [whole(detector)], detector.live_bins(), @tree)
    and levels.sum(lowest) <= @total <= levels.sum(highest)
}

// Whether the message is valid, and the packet is exactly its bytes.
pub spec fn Message.is_sent_as(self, detector: Detector, packet: [u8]) -> Bool {
  @is_valid(detector) and is_packet_of(packet, @code(), detector.fingerprint)
}

// Whether the message has the sweep's exact totals, and the level of each pool's exact count.
pub spec fn Message.is_true_of(self, detector: Detector, counts: [u32]) -> Bool {
  @total == sum_over(detector.live_bins(), counts)
    and @dead_total == sum_over(detector.dead_bins(), counts)
    and has_true_levels(@tree, counts)
}

pub spec fn has_true_levels(tree: [Entry], counts: [u32]) -> Bool {
  every entry in tree {
    count = sum_over(entry.bins, counts)
    entry.split is not none or 0 <= count < 1 << 48 and entry.level == level_of(count)
  }
}

// Whether three entries are a split of a pool, and the two pools that it leaves.
pub spec fn divides(detector: Detector, pool: Entry, parts: [Entry]) -> Bool {
  [parent, inside, rest] = parts else return false
  split = parent.split else return false
  pool.split is none
    and inside.split is none
    and rest.split is none
    and parent.block == pool.block
    and pool.block.allows(split)
    and inside.block == pool.block.inside(split)
    and rest.block == pool.block.rest(split)
    and inside.bins == inside.block.within(detector, pool.bins)
    and rest.bins == inside.block.outside(detector, pool.bins)
    and inside.bins.size > 0
    and rest.bins.size > 0
}
