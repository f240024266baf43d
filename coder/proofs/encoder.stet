part of encoder

spec fn Encoder.message(self, counts: [u32]) -> Message {
  Message {
    total: Count.of(sum_over(@partition.detector.live_bins(), counts)) else 0,
    dead_total: Count.of(sum_over(@partition.detector.dead_bins(), counts)) else 0,
    tree: @tree,
  }
}

// What holds between one split and the next.
spec fn Encoder.is_sound(self, counts: [u32]) -> Bool {
  detector = @partition.detector
  counts.size == detector.bins()
    and @order.size == @node_count
    and @node_count % 2 == 1
    and are_linked(@nodes, @order, @tree)
    and is_tree(detector, [whole(detector)], detector.live_bins(), @tree)
    and has_true_levels(@tree, counts)
    and @partition.has_regions((@node_count + 1) / 2)
    and (every at in 0..@node_count { @nodes[at].is_split or @is_true_pool(@nodes[at], counts) })
    and every at in 0..@node_count {
      every other in 0..at {
        @nodes[at].is_split
          or @nodes[other].is_split
          or @nodes[at].region.label != @nodes[other].region.label
      }
    }
}

spec fn Encoder.is_true_pool(self, node: Node, counts: [u32]) -> Bool {
  @partition.has(node.region)
    and node.region.is_true(@partition.detector, counts)
    and if node.offer is some(offer) { offer.is_for(node.region, @partition.detector, counts) }
}

spec fn Encoder.is_pool(self, at: Int) -> Bool {
  0 <= at < min(@node_count, @nodes.size) and not @nodes[at].is_split
}

// Whether each item is a pool with an offer, and none is there twice.
spec fn Encoder.queues_pools(self, items: [Int]) -> Bool {
  every at in items {
    @is_pool(at) and @nodes[at].offer is not none and items.count_of(at) == 1
  }
}

spec fn entry_of(node: Node) -> Entry {
  split = if node.is_split { node.offer?.split } else { none }
  Entry {
    block: node.region.block,
    split,
    bins: node.region.bins,
    level: level_of(node.region.tally.count),
  }
}

// Whether following `next` from the first node visits each in this order, and gives this tree.
spec fn are_linked(nodes: [Node], order: [Int], tree: [Entry]) -> Bool {
  0 < order.size <= nodes.size
    and order.size == tree.size
    and order[0] == 0
    and (every at in 0..order.size { order.has(at) })
    and (every place in 0..order.size {
      every other in 0..place { order[other] != order[place] }
    })
    and (every entry in tree {
      if entry.split is some(split) { entry.block.allows(split) }
    })
    and every place, at in order {
      0 <= at < order.size
        and tree[place] == entry_of(nodes[at])
        and is_link(nodes[at].next, order, place + 1)
    }
}

spec fn place_of(order: [Int], at: Int) -> Int {
  opaque

  claim if order.has(at) { 0 <= result < order.size and order[result] == at }

  order.find_where(each => each == at) else 0
}

spec fn is_link(next: Size?, order: [Int], place: Int) -> Bool {
  if next is some(at) {
    0 <= place < order.size and order[place] == at
  } else {
    place == order.size
  }
}

// The entries that an offer would put in the place of its pool.
spec fn parts_of(detector: Detector, region: Region, offer: Offer) -> [Entry] {
  require region.block.allows(offer.split), offer.inside.count <= region.tally.count

  (block, count, box) = (region.block, region.tally.count, region.block.inside(offer.split))
  [
    Entry { block, split: offer.split, bins: region.bins, level: level_of(count) },
    Entry {
      block: box,
      split: none,
      bins: box.within(detector, region.bins),
      level: level_of(offer.inside.count),
    },
    Entry {
      block: block.rest(offer.split),
      split: none,
      bins: box.outside(detector, region.bins),
      level: level_of(count - offer.inside.count),
    },
  ]
}

proof fn root_is_tree(detector: Detector, root: Entry) {
  spec live = detector.live_bins()

  require root.split is none, root.block == whole(detector), root.bins == live, live.size > 0
  require every bin in live { root.block.has(detector, bin) }

  claim is_tree(detector, [root.block], live, [root])

  unfold is_tree(detector, [root.block], live, [root]) 2
  filter_all(live, bin => root.block.has(detector, bin))
}

// Taking an offer gives a true tree that's longer by the offer's bits, and that isn't too large.
proof fn split_fits(
  detector: Detector,
  counts: [u32],
  tree: [Entry],
  place: Int,
  region: Region,
  offer: Offer,
) {
  spec grown = tree[..place] + parts_of(detector, region, offer) + tree[place + 1..]

  require is_tree(detector, [whole(detector)], detector.live_bins(), tree),
    has_true_levels(tree, counts)
  require 0 <= place < tree.size, tree[place] == entry_of(Node { region })
  require region.is_true(detector, counts), offer.is_for(region, detector, counts)

  claim is_tree(detector, [whole(detector)], detector.live_bins(), grown)
    and has_true_levels(grown, counts)
  claim tree_code(grown).size == tree_code(tree).size + offer.bits

  // A tree of n pools has 2n - 1 entries.
  claim grown.size + 1 <= 2 * detector.bins()
    and (grown.size + 1) * min_bits_per_pool <= 2 * (tree_code(grown).size + min_split_bits)

  parts = parts_of(detector, region, offer)
  box_divides_bins(detector, region.block.inside(offer.split), region.bins, counts)
  splitting_keeps_tree(detector, [whole(detector)], detector.live_bins(), tree, place, parts)
  tree_is_small(detector, [whole(detector)], detector.live_bins(), grown)
  splice_size(tree, place, parts)
  prove entry_code(parts[0]).size == 1 + region.block.split_bits(offer.split)
  prove entry_code(parts[1]).size == pool_bits(offer.inside.count)
  prove entry_code(parts[2]).size == pool_bits(region.tally.count - offer.inside.count)
  prove entry_code(tree[place]).size == pool_bits(region.tally.count)
}

// Putting three entries in the place of one changes the code's size by just theirs.
proof fn splice_size(tree: [Entry], place: Int, parts: [Entry]) {
  spec (before, after) = (tree[..place], tree[place + 1..])

  require 0 <= place < tree.size, parts.size == 3

  claim tree_code(before + parts + after).size + entry_code(tree[place]).size
    == tree_code(tree).size
      + entry_code(parts[0]).size
      + entry_code(parts[1]).size
      + entry_code(parts[2]).size

  // The two codes differ only in the middle.
  prove tree_code(tree) == tree_code(before) + entry_code(tree[place]) + tree_code(after)
  prove tree_code(before + parts + after) == tree_code(before) + tree_code(parts) + tree_code(after)
  prove parts == [parts[0]] + [parts[1]] + [parts[2]]
  prove tree_code(parts) == entry_code(parts[0]) + entry_code(parts[1]) + entry_code(parts[2])
}

proof fn links_follow_split(
  before: [Node],
  after: [Node],
  order: [Int],
  tree: [Entry],
  place: Int,
  parts: [Entry],
) {
  spec first = order.size
  spec at = order[place]

  require are_linked(before, order, tree), 0 <= place < first, first + 2 <= after.size
  require every other in 0..first { other == at or identical(after[other], before[other]) }
  require parts == [entry_of(after[at]), entry_of(after[first]), entry_of(after[first + 1])]
  require every entry in parts {
    if entry.split is some(split) { entry.block.allows(split) }
  }

  require after[at].next == first,
    after[first].next == first + 1,
    after[first + 1].next == before[at].next

  claim are_linked(
    after,
    order[..=place] + [first, first + 1] + order[place + 1..],
    tree[..place] + parts + tree[place + 1..],
  )
}

// The ground accepts a true message, gets what was counted, and finds each lone bin alone.
proof fn true_message_arrives(detector: Detector, counts: [u32], message: Message, packet: [u8]) {
  require counts.size == detector.bins(), message.is_true_of(detector, counts)
  require is_tree(detector, [whole(detector)], detector.live_bins(), message.tree)
  require packet.size <= Size.max_items(),
    is_packet_of(packet, message.code(), detector.fingerprint)
  claim every number: Int? {
    decode(detector, packet, number) returns sweep
      and is_faithful(sweep, detector, counts)
      and every bin: Int {
        if is_alone(message.tree, bin) { sweep.pools.any(pool => pool.bins == [bin]) }
      }
  } by {
    levels_reach_total(detector, [whole(detector)], detector.live_bins(), message.tree, counts)
    prove message.is_sent_as(detector, packet)
    sweep = decode(detector, packet, number)
    true_message_is_faithful(detector, counts, message, sweep)
    lone_bins_arrive(message, sweep)
  }
}

proof fn true_message_is_faithful(
  detector: Detector,
  counts: [u32],
  message: Message,
  sweep: Sweep,
) {
  require counts.size == detector.bins(), message.is_true_of(detector, counts)
  require agrees_with(sweep, message), sweep.counts.sum() == sweep.total
  claim is_faithful(sweep, detector, counts)

  totals_add_up(detector, counts, counts.size)
  prove every at, pool in sweep.pools {
    counted = sum_over(pool.bins, counts)
    (pool.count - counted) * (pool.count - counted) <= counted
      and if counted < 16 { pool.count == counted }
  } by {
    prove message.tree.has(pools_of(message.tree)[at]) and pools_of(message.tree)[at].split is none
    rounding_is_within_noise(sum_over(pool.bins, counts), pool.count)
  }
}

proof fn totals_add_up(detector: Detector, counts: [u32], end: Int) {
  spec live_total = sum_over(range_list(0, end).filter(bin => detector.is_live(bin)), counts)
  spec dead_total = sum_over(range_list(0, end).filter(bin => not detector.is_live(bin)), counts)

  require counts.size == detector.bins(), 0 <= end <= counts.size

  claim live_total
    == range_list(0, end).sum(bin => if detector.is_dead[bin] { 0 } else { Int(counts[bin]) })
  claim live_total + dead_total == counts[..end].sum()

  decreases end

  if end > 0 { totals_add_up(detector, counts, end - 1) }
}

spec fn is_too_large(nodes: [Node], at: Int, room: Int) -> Bool {
  nodes.get(at) is some(node) and node.offer is some(offer) and offer.bits > room
}

// How many of these nodes have an offer that doesn't fit.
spec fn too_large(nodes: [Node], items: [Int], room: Int) -> Int {
  claim result >= 0

  items.sum(at => Int(is_too_large(nodes, at, room)))
}

proof fn popping_leaves_pools(encoder: Encoder, before: [Int], after: [Int], at: Int, room: Int) {
  require encoder.queues_pools(before), is_permutation(before, after + [at])
  claim encoder.queues_pools(after) and not after.has(at)
  claim too_large(encoder.nodes, before, room) == too_large(encoder.nodes, after + [at], room)
}

proof fn fitting_offer_adds_none(
  before: [Node],
  after: [Node],
  others: [Int],
  items: [Int],
  at: Int,
  room: Int,
) {
  require every other in others {
    is_too_large(after, other, room) == is_too_large(before, other, room)
  }

  require not is_too_large(after, at, room), items == others or is_permutation(items, others + [at])
  claim too_large(after, items, room) == too_large(before, others, room)
}

// Whether one of the tree's pools has just this bin.
spec fn is_alone(tree: [Entry], bin: Int) -> Bool {
  opaque

  any entry in tree { entry.split is none and entry.bins == [bin] }
}

// Whether the live bins are alone, as far down the list as `room` is sure to be enough.
spec fn keeps_apart(detector: Detector, tree: [Entry], watched: [Int], room: Int) -> Bool {
  every at, bin in watched {
    if detector.is_live(bin) and max_watched_bits * (at + 1) <= room { is_alone(tree, bin) }
  }
}

// Whether each live bin that isn't one of these is alone.
spec fn others_are_alone(detector: Detector, tree: [Entry], bins: [Int]) -> Bool {
  every bin in 0..detector.bins() {
    if detector.is_live(bin) and not bins.has(bin) { is_alone(tree, bin) }
  }
}

proof fn lifting_leaves_alone(
  detector: Detector,
  before: [Entry],
  after: [Entry],
  bins: [Int],
  box: Block,
  bin: Int,
) {
  require others_are_alone(detector, before, bins), box.within(detector, bins) == [bin]
  require is_alone(after, bin),
    every each: Int {
      if is_alone(before, each) { is_alone(after, each) }
    }

  claim others_are_alone(detector, after, box.outside(detector, bins))
}

proof fn pool_of_one_is_alone(nodes: [Node], order: [Int], tree: [Entry], at: Int, bin: Int) {
  require are_linked(nodes, order, tree), 0 <= at < order.size, not nodes[at].is_split
  claim if nodes[at].region.bins == [bin] { is_alone(tree, bin) }

  prove tree[place_of(order, at)] == entry_of(nodes[at])
}

proof fn lone_bins_stay(tree: [Entry], place: Int, parts: [Entry]) {
  require 0 <= place < tree.size, tree[place].bins.size > 1
  claim every bin: Int {
    if is_alone(tree, bin) { is_alone(tree[..place] + parts + tree[place + 1..], bin) }
  }
}

proof fn lone_bins_arrive(message: Message, sweep: Sweep) {
  require agrees_with(sweep, message)
  claim every bin: Int {
    if is_alone(message.tree, bin) { sweep.pools.any(pool => pool.bins == [bin]) }
  }
}
