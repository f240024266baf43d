part of decoder

// Each group has some live bins, in rising order, and no two groups share one.
spec fn are_apart(detector: Detector, groups: [List<Size>]) -> Bool {
  (every bins in groups {
    bins.size > 0 and is_rising(bins) and every bin in bins { detector.is_live(bin) }
  })
    and every j in 0..groups.size {
      every i in 0..j {
        every bin in groups[i] { not groups[j].has(bin) }
      }
    }
}

// Each live bin is in just one group, and a dead bin is in none.
spec fn pools_each_live_bin(detector: Detector, groups: [List<Size>]) -> Bool {
  every bin, is_dead in detector.is_dead {
    groups.count(bins => bins.has(bin)) == if is_dead { 0 } else { 1 }
  }
}

spec fn free_bins(is_taken: [Bool]) -> [Int] {
  range_list(0, is_taken.size).filter(bin => is_taken.get(bin) == false)
}

// Whether the reader is at the start of this tree.
spec fn is_next(detector: Detector, reader: Reader, tree: [Entry]) -> Bool {
  is_tree(detector, [whole(detector)], detector.live_bins(), tree)
    and reader.starts_with(tree_code(tree))
}

spec fn are_pools_of(tree: [Entry], groups: [List<Size>], levels: [Level]) -> Bool {
  groups == pools_of(tree).map(pool => pool.bins)
    and levels == pools_of(tree).map(pool => pool.level)
}

// Whether the entries from `done` on fill these blocks.
spec fn has_reached(
  detector: Detector,
  tree: [Entry],
  done: Int,
  blocks: [Block],
  free: [Int],
) -> Bool {
  0 <= done <= tree.size and is_tree(detector, blocks, free, tree[done..])
}

// Whether the entry at `done` is for this block, and the ones after it fill what's then left.
spec fn is_step(
  detector: Detector,
  tree: [Entry],
  done: Int,
  block: Block,
  others: [Block],
  free: [Int],
) -> Bool {
  entry = tree.get(done) else return false
  if entry.block != block { return false }
  if entry.split is some(split) {
    return block.allows(split)
      and has_reached(
        detector,
        tree,
        done + 1,
        others + [block.rest(split), block.inside(split)],
        free,
      )
  }

  entry.bins.size > 0
    and entry.bins == block.within(detector, free)
    and has_reached(detector, tree, done + 1, others, block.outside(detector, free))
}

proof fn takes_step(
  detector: Detector,
  tree: [Entry],
  done: Int,
  block: Block,
  others: [Block],
  free: [Int],
) {
  require has_reached(detector, tree, done, others + [block], free)
  claim is_step(detector, tree, done, block, others, free)
  claim tree_code(tree)
    == tree_code(tree[..done]) + entry_code(tree[done]) + tree_code(tree[done + 1..])
}

// Whether the block's bins below `end` have been taken, and `bins` has those that were free before.
spec fn has_taken(
  detector: Detector,
  block: Block,
  end: Int,
  before: [Bool],
  after: [Bool],
  bins: [Int],
) -> Bool {
  before.size == after.size
    and is_rising(bins)
    and (every bin in bins { bin < end })
    and (every bin in 0..after.size { bins.has(bin) == (after[bin] and not before[bin]) })
    and every bin in 0..after.size {
      after[bin] == (before[bin] or bin < end and block.has(detector, bin))
    }
}

proof fn takes_free_bins(
  detector: Detector,
  block: Block,
  before: [Bool],
  after: [Bool],
  bins: [Int],
) {
  require before.size == after.size, is_rising(bins), every bin in bins { 0 <= bin < before.size }
  require every bin in 0..before.size {
    bins.has(bin) == (block.has(detector, bin) and not before[bin])
  }

  require every bin in 0..before.size { after[bin] == (before[bin] or block.has(detector, bin)) }
  claim bins == block.within(detector, free_bins(before))
  claim free_bins(after) == block.outside(detector, free_bins(before))

  all = range_list(0, before.size)
  rising_is_filter(bins, before.size, bin => before.get(bin) == false and block.has(detector, bin))
  filter_twice(
    all,
    bin => before.get(bin) == false,
    bin => block.has(detector, bin),
    bin => before.get(bin) == false and block.has(detector, bin),
  )
  filter_twice(
    all,
    bin => before.get(bin) == false,
    bin => not block.has(detector, bin),
    bin => after.get(bin) == false,
  )
}
