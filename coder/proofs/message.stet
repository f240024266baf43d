part of message

// A tree is still one when a pool is replaced by a split of it.
pub proof fn splitting_keeps_tree(
  detector: Detector,
  blocks: [Block],
  free: [Int],
  tree: [Entry],
  at: Int,
  parts: [Entry],
) {
  require is_tree(detector, blocks, free, tree),
    0 <= at < tree.size,
    divides(detector, tree[at], parts)
  claim is_tree(detector, blocks, free, tree[..at] + parts + tree[at + 1..])
  decreases at

  (entry, grown) = (tree[0], tree[..at] + parts + tree[at + 1..])
  others = blocks[..blocks.size - 1]
  if at == 0 {
    splitting_first_pool(detector, others, free, entry, parts, tree[1..])
    return
  }

  if entry.split is some(split) {
    splitting_keeps_tree(
      detector,
      others + [entry.block.rest(split), entry.block.inside(split)],
      free,
      tree[1..],
      at - 1,
      parts,
    )
  } else {
    splitting_keeps_tree(
      detector,
      others,
      entry.block.outside(detector, free),
      tree[1..],
      at - 1,
      parts,
    )
  }
}

proof fn splitting_first_pool(
  detector: Detector,
  others: [Block],
  free: [Int],
  pool: Entry,
  parts: [Entry],
  later: [Entry],
) {
  require divides(detector, pool, parts), pool.bins == pool.block.within(detector, free)
  require is_tree(detector, others, pool.block.outside(detector, free), later)
  claim is_tree(detector, others + [pool.block], free, parts + later)

  (inside, rest) = (parts[1].block, parts[2].block)
  blocks_share_bins(detector, pool.block, inside, rest, free)
}

proof fn blocks_share_bins(
  detector: Detector,
  block: Block,
  inside: Block,
  rest: Block,
  free: [Int],
) {
  spec pooled = block.within(detector, free)
  spec left = inside.outside(detector, free)

  require every bin in free {
    block.has(detector, bin) == (inside.has(detector, bin) or rest.has(detector, bin))
  }

  claim inside.within(detector, free) == inside.within(detector, pooled)
  claim rest.within(detector, left) == inside.outside(detector, pooled)
  claim rest.outside(detector, left) == block.outside(detector, free)

  filter_twice(
    free,
    bin => block.has(detector, bin),
    bin => inside.has(detector, bin),
    bin => inside.has(detector, bin),
  )
  filter_twice(
    free,
    bin => block.has(detector, bin),
    bin => not inside.has(detector, bin),
    bin => rest.has(detector, bin) and not inside.has(detector, bin),
  )
  filter_twice(
    free,
    bin => not inside.has(detector, bin),
    bin => rest.has(detector, bin),
    bin => rest.has(detector, bin) and not inside.has(detector, bin),
  )
  filter_twice(
    free,
    bin => not inside.has(detector, bin),
    bin => not rest.has(detector, bin),
    bin => not block.has(detector, bin),
  )
}

// Each pool takes a bin, and with its split takes 10 bits, so either limits the size of a tree.
pub proof fn tree_is_small(detector: Detector, blocks: [Block], free: [Int], tree: [Entry]) {
  require is_tree(detector, blocks, free, tree)
  claim tree.size + blocks.size <= 2 * free.size
  claim tree_code(tree).size >= 5 * tree.size + 2 * blocks.size
  decreases tree.size

  unfold is_tree(detector, blocks, free, tree)
  if tree.size == 0 { return }
  (entry, others) = (tree[0], blocks[..blocks.size - 1])
  prove tree_code(tree) == entry_code(entry) + tree_code(tree[1..])
  if entry.split is some(split) {
    tree_is_small(
      detector,
      others + [entry.block.rest(split), entry.block.inside(split)],
      free,
      tree[1..],
    )
  } else {
    tree_is_small(detector, others, entry.block.outside(detector, free), tree[1..])
  }
}

// The pools share out the free bins, so true levels can always reach those bins' total.
pub proof fn levels_reach_total(
  detector: Detector,
  blocks: [Block],
  free: [Int],
  tree: [Entry],
  counts: [u32],
) {
  spec levels = pools_of(tree).map(pool => pool.level)

  require is_tree(detector, blocks, free, tree), has_true_levels(tree, counts)

  claim levels.sum(lowest) <= sum_over(free, counts) <= levels.sum(highest)

  decreases tree.size

  if tree.size == 0 { return }
  (entry, others) = (tree[0], blocks[..blocks.size - 1])
  if entry.split is some(split) {
    levels_reach_total(
      detector,
      others + [entry.block.rest(split), entry.block.inside(split)],
      free,
      tree[1..],
      counts,
    )
  } else {
    box_divides_bins(detector, entry.block, free, counts)
    levels_reach_total(detector, others, entry.block.outside(detector, free), tree[1..], counts)
  }
}
