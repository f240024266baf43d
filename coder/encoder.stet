// Grows a sweep's tree of splits, best first, and writes it as a packet.

part proofs/encoder

import ./cost { max_packet_bits, min_pool_bits, min_split_bits, pool_bits }
import ./decoder { Sweep, agrees_with, decode }
import ./detector { Detector }
import ./lists { sum_over }
import ./message {
  Entry, Message, entry_code, has_true_levels, is_tree, levels_reach_total, pools_of,
  splitting_keeps_tree, tree_code, tree_is_small,
}
import ./noise { Tally }
import ./packet { Writer, checksum_bytes, is_packet_of }
import ./partition { Offer, Partition, Region }
import ./queue { Queue }
import ./scale { Count, level_of, rounding_is_within_noise }
import ./search { Search }
import ./split { Block, box_divides_bins, whole }
import ./watched { lone_offer, max_watched_bits, max_watched_bytes }

// The bytes that the largest totals, one pool and the checksum take, so any sweep fits in them.
pub const min_allowance = 33

// Each pool after the first comes with a split.
const min_bits_per_pool = min_pool_bits + min_split_bits

pub type BadInput =
  | allowance_too_small
  | allowance_too_large
  | bad_sigmas
  | wrong_number_of_counts
  | no_such_watched_bin(Int)

BadInput is Shown {
  fn text(self) -> Text {
    match self {
      :allowance_too_small => "a packet needs an allowance of at least {min_allowance} bytes"
      :allowance_too_large => "the packet's buffer is larger than the encoder's max_allowance"
      :bad_sigmas => "sigmas has to be a finite number that isn't negative"
      :wrong_number_of_counts => "a sweep has to have one count for each bin, dead or live"
      :no_such_watched_bin(bin) => "bin {bin} is watched, but the detector has no such bin"
    }
  }
}

data Node {
  region: Region,
  // The split that was taken, or while the node is a pool, its best one.
  offer: Offer? = none,
  is_split: Bool = false,
  // The node that follows this one in the packet. Keeping that order saves a recursion.
  next: Size? = none,
}

pub type Encoder {
  pub readonly max_allowance: Int,
  partition: Partition,
  search: Search,
  // The first `node_count` are this sweep's tree, in the order that they were made.
  nodes: List<Node>,
  node_count: Size = 0,
  // The pools that have an offer, by its significance.
  queue: Queue,
  // The same tree in the packet's order: each node's number, and what the packet says of it.
  order: ProofOnly<List<Int>> = proof_only([]),
  tree: ProofOnly<List<Entry>> = proof_only([]),
}
  claim @queue.capacity() == min(@max_allowance * 8 / min_bits_per_pool, @partition.detector.bins())
  claim @nodes.size == 2 * @queue.capacity() - 1
  claim @search.has_room_for(@partition.detector)

pub spec fn Encoder.detector(self) -> Detector { @partition.detector }

// Whether the nodes are enough for any tree of this many bits. They're sized as if every pool came
// with a split, so the first pool's has to be added to the tree.
spec fn Encoder.has_nodes_for(self, bits: Int) -> Bool {
  bits + min_split_bits <= 8 * @max_allowance
}

// Sets aside all the memory that's needed to encode sweeps in packets of up to `max_allowance`
// bytes. `sigmas` is how far a difference has to stand out from counting noise to be kept.
pub fn Encoder.new(detector: Detector, max_allowance: Int, sigmas: F64 = 3.0) -> Encoder
    fails BadInput {
  claim never panics
  claim succeeds == (max_allowance >= min_allowance and sigmas.is_finite() and sigmas >= 0.0)
  claim if succeeds {
    identical(result.detector(), detector) and result.max_allowance == max_allowance
  }

  if max_allowance < min_allowance { fail :allowance_too_small }
  if not (sigmas.is_finite() and sigmas >= 0.0) { fail :bad_sigmas }

  max_pools = Size(min(i128(max_allowance) * 8 / min_bits_per_pool, i128(detector.bins())))
  unused = Node {
    region: Region {
      label: 0,
      block: whole(detector),
      tally: Tally {},
      dead_bins: 0,
      bins: proof_only([]),
    },
  }

  Encoder {
    max_allowance,
    partition: Partition(detector),
    search: Search(detector, sigmas),
    nodes: List.filled(2 * max_pools - 1, unused),
    queue: Queue(max_pools),
  }
}

// Writes a sweep's packet at the start of `packet`, and returns how many bytes it took. The size of
// `packet` is this sweep's allowance. `counts` is in the order of `Detector.bin`.
//
// `watched` has the positions of bins that each get a pool of their own, before any other split.
// List the most wanted first, since one that the packet has no room left for is pooled as usual.
pub fn Encoder.encode(edit self, counts: [u32], edit packet: [u8], watched: [Int] = []) -> Size
    fails BadInput {
  claim never allocates
  claim never panics
  claim terminates
  claim if succeeds { result <= packet.size }

  // No sweep is refused for what it counted.
  claim succeeds
    == (counts.size == old @partition.detector.bins()
      and min_allowance <= packet.size <= old @max_allowance
      and every bin in watched { 0 <= bin < counts.size })

  // A position is refused only if all else is right, and it's the first that isn't in the detector.
  claim (fails :no_such_watched_bin(_))
    == (fails
      and counts.size == old @partition.detector.bins()
      and min_allowance <= packet.size <= old @max_allowance)
  claim if fails :no_such_watched_bin(first) {
    watched.first_where(bin => not (0 <= bin < counts.size)) == first
  }

  // The encoder stays as it was set up, and a refused sweep leaves the buffer alone.
  claim identical(@detector(), old @detector()) and @max_allowance == old @max_allowance
  claim if fails { packet == old packet }

  // The ground accepts the packet, and gets what was counted, whatever number it gives the sweep.
  claim if succeeds {
    every number: Int? {
      decode(@detector(), packet[..result], number) returns sweep
        and is_faithful(sweep, @detector(), counts)
    }
  }

  // A live bin that's watched arrives in a pool of its own, whatever was counted, if the allowance
  // has `max_watched_bytes` over the least for each place in the list up to its own.
  claim if succeeds {
    every number: Int? {
      decode(@detector(), packet[..result], number) returns sweep and every at, bin in watched {
        if @detector().is_live(bin)
            and min_allowance + max_watched_bytes * (at + 1) <= packet.size {
          sweep.pools.any(pool => pool.bins == [bin])
        }
      }
    }
  }

  if counts.size != @partition.detector.bins() { fail :wrong_number_of_counts }
  if packet.size < min_allowance { fail :allowance_too_small }
  if packet.size > @max_allowance { fail :allowance_too_large }
  for bin in watched {
    if not (0 <= bin < counts.size) { fail :no_such_watched_bin(bin) }
  }

  (root, dead_total) = @partition.start(counts)
  var writer = Writer {}
  writer.put_number(edit packet, root.tally.count)
  writer.put_number(edit packet, dead_total)

  room = 8 * (packet.size - checksum_bytes) - writer.position - pool_bits(root.tally.count)
  @grow_tree(counts, watched, root, room)
  @write_tree(edit writer, edit packet)
  prove writer.written(packet) == @message(counts).code()
  size = writer.seal(edit packet, @partition.detector.fingerprint)
  proof true_message_arrives(@detector(), counts, @message(counts), packet[..size])
  size
}

// Whether the totals are exact, the decoded counts add up to the live bins' total, and each pool's
// count is within the counting noise of what its bins counted.
spec fn is_faithful(sweep: Sweep, detector: Detector, counts: [u32]) -> Bool {
  require counts.size == detector.bins()

  live_total =
    range_list(0, counts.size).sum(bin => if detector.is_dead[bin] { 0 } else { Int(counts[bin]) })
  sweep.total == live_total
    and sweep.counts.sum() == live_total
    and sweep.dead_total == counts.sum() - live_total
    and every pool in sweep.pools {
      counted = sum_over(pool.bins, counts)
      (pool.count - counted) * (pool.count - counted) <= counted
        and if counted < 16 { pool.count == counted }
    }
}

// Sets the watched bins apart, and then takes the most significant split that fits, until none is
// left. They add at most `budget` bits.
fn Encoder.grow_tree(edit self, counts: [u32], watched: [Int], root: Region, budget: Int) {
  spec allowed = pool_bits(root.tally.count) + budget

  proved require counts.size == @partition.detector.bins()
    and @partition.has_regions(1)
    and @partition.has(root)
  proved require root.is_true(@partition.detector, counts)
  proved require root.block == whole(@partition.detector)
    and root.bins == @partition.detector.live_bins()
  proved require every bin in watched { 0 <= bin < counts.size }
  proved require 0 <= budget and allowed <= max_packet_bits and @has_nodes_for(allowed)
  claim never panics
  claim @is_sound(counts) and tree_code(@tree).size <= allowed
  claim keeps_apart(@partition.detector, @tree, watched, budget)

  @queue.clear()
  @nodes[0] = Node { region: root }
  @node_count = 1
  @order = proof_only([0])
  @tree = proof_only([entry_of(@nodes[0])])
  proof root_is_tree(@partition.detector, @tree[0])

  var room = budget
  unwatched = @set_apart(counts, watched, edit room)
  prove @queue.items().size == 0  // This keeps the proof of the loop steady.
  @seek_offer(counts, unwatched, room)
  spec var waiting = @queue.items()
  while @queue.pop() is some(at) {
    invariant @is_sound(counts) and @queues_pools(@queue.items())
    invariant 2 * @queue.items().size <= @node_count + 1
    invariant keeps_apart(@partition.detector, @tree, watched, budget)
    invariant 0 <= room and tree_code(@tree).size + room == allowed

    // Each pass uses up two nodes, or replaces an offer that no longer fits.
    invariant waiting == @queue.items()
    decreases (@nodes.size - @node_count, too_large(@nodes, @queue.items(), room))

    proof popping_leaves_pools(self, waiting, @queue.items(), at, room)
    offer = @nodes[at].offer else panic("a pool is queued only with an offer")
    if offer.bits > room {
      // The pool may have a lesser split that still fits, which has to wait its own turn. Since the
      // room only shrinks, no pool's best offer can ever beat the one that it's queued with.
      spec (nodes, others) = (@nodes, @queue.items())
      @seek_offer(counts, at, room)
      proof fitting_offer_adds_none(nodes, @nodes, others, @queue.items(), at, room)
      spec waiting = @queue.items()
      continue
    }

    room -= offer.bits
    (inside, rest) = @split_node(counts, at, offer)
    prove @queues_pools(@queue.items()) and every each in @queue.items() { each < inside }
    @seek_offer(counts, inside, room)
    prove every each in @queue.items() { each < rest }
    @seek_offer(counts, rest, room)
    spec waiting = @queue.items()
  }
}

// Lifts each watched bin that fits out of the first pool. Returns the node that has the other bins.
fn Encoder.set_apart(edit self, counts: [u32], watched: [Int], edit room: Int) -> Size {
  spec allowed = tree_code(old @tree).size + old room

  proved require @is_sound(counts) and @is_pool(0)
  proved require @nodes[0].region.block == whole(@partition.detector)
  proved require @nodes[0].region.bins == @partition.detector.live_bins()
  proved require every bin in watched { 0 <= bin < counts.size }
  proved require 0 <= room and allowed <= max_packet_bits and @has_nodes_for(allowed)
  claim never panics
  claim @is_sound(counts) and @is_pool(result)
  claim 0 <= room and tree_code(@tree).size + room == allowed
  claim keeps_apart(@partition.detector, @tree, watched, old room)

  var rest: Size = 0
  for at, bin in watched {
    invariant @is_sound(counts) and @is_pool(rest)
    invariant 0 <= room and tree_code(@tree).size + room == allowed
    invariant room >= old room - max_watched_bits * at

    // A window leaves its block whole, so the next bin can be lifted from the same one.
    invariant @nodes[rest].region.block == whole(@partition.detector)

    // The list is done up to here, and a bin that comes again is already alone.
    invariant keeps_apart(@partition.detector, @tree, watched[..at], old room)
    invariant others_are_alone(@partition.detector, @tree, @nodes[rest].region.bins)

    proof pool_of_one_is_alone(@nodes, @order, @tree, rest, bin)
    offer = lone_offer(@partition, counts, @nodes[rest].region, bin) else continue
    if offer.bits > room { continue }

    room -= offer.bits
    @nodes[rest].offer = offer
    spec (before, pool) = (@tree, @nodes[rest].region)
    rest = @split_node(counts, rest, offer).1
    proof pool_of_one_is_alone(@nodes, @order, @tree, rest - 1, bin)
    proof lifting_leaves_alone(
      @partition.detector,
      before,
      @tree,
      pool.bins,
      pool.block.inside(offer.split),
      bin,
    )
  }

  rest
}

fn Encoder.seek_offer(edit self, counts: [u32], at: Size, room: Int) {
  proved require @is_sound(counts) and @is_pool(at) and 0 <= room <= max_packet_bits
  proved require @queues_pools(@queue.items()) and not @queue.items().has(at)
  proved require 2 * @queue.items().size < @node_count
  claim never panics
  claim @is_sound(counts) and @queues_pools(@queue.items())
  claim @is_pool(at) and every other in 0..@node_count {
    other == at or identical(@nodes[other], (old @nodes)[other])
  }

  claim if @nodes[at].offer is some(offer) {
    offer.bits <= room and is_permutation(@queue.items(), old @queue.items() + [at])
  } else {
    @queue.items() == old @queue.items()
  }

  @nodes[at].offer = @search.best_offer(@partition, counts, @nodes[at].region, room)
  if @nodes[at].offer is some(offer) { @queue.push(at, offer.significance) }
}

// Returns the two new nodes.
fn Encoder.split_node(edit self, counts: [u32], at: Size, offer: Offer) -> (Size, Size) {
  spec pool = (old @nodes)[at].region

  proved require @is_sound(counts) and @is_pool(at) and identical(@nodes[at].offer, some(offer))
  proved require @has_nodes_for(tree_code(@tree).size + offer.bits)
  claim never panics
  claim @is_sound(counts) and tree_code(@tree).size == tree_code(old @tree).size + offer.bits
  claim result.0 == old @node_count and result.1 == result.0 + 1 and @node_count == result.0 + 2
  claim @is_pool(result.0) and @is_pool(result.1)
  claim @nodes[result.1].region.block == pool.block.rest(offer.split)
  claim @nodes[result.0].region.bins
    == pool.block.inside(offer.split).within(@partition.detector, pool.bins)
  claim @nodes[result.1].region.bins
    == pool.block.inside(offer.split).outside(@partition.detector, pool.bins)
  claim every bin: Int {
    if is_alone(old @tree, bin) { is_alone(@tree, bin) }
  }

  claim every other in 0..old @node_count {
    other == at or identical(@nodes[other], (old @nodes)[other])
  }

  spec place = place_of(@order, at)
  prove 0 <= place < @order.size and @order[place] == at
  prove @tree[place] == entry_of(@nodes[at])
  spec parts = parts_of(@partition.detector, @nodes[at].region, offer)
  spec grown = @tree[..place] + parts + @tree[place + 1..]
  proof split_fits(@partition.detector, counts, @tree, place, @nodes[at].region, offer)

  // Only a pool of several bins is ever split, so a bin that's alone stays so.
  proof lone_bins_stay(@tree, place, parts)

  // The grown tree has a bin and `min_bits_per_pool` for each pool, as the nodes were sized for.
  prove @node_count + 2 <= @nodes.size

  (inside, rest) = @partition.divide(proof_only(counts), @nodes[at].region, offer)
  first = @node_count
  @nodes[first] = Node { region: inside, next: first + 1 }
  @nodes[first + 1] = Node { region: rest, next: @nodes[at].next }
  @node_count += 2
  @nodes[at].is_split = true
  @nodes[at].next = first

  proof links_follow_split(old @nodes, @nodes, @order, @tree, place, parts)
  @order = proof_only(@order[..=place] + [first, first + 1] + @order[place + 1..])
  @tree = proof_only(grown)
  (first, first + 1)
}

fn Encoder.write_tree(self, edit writer: Writer, edit packet: [u8]) {
  proved require are_linked(@nodes, @order, @tree) and writer.can_put(packet, tree_code(@tree).size)
  claim never panics
  claim writer.has_put(packet, old writer, old packet, tree_code(@tree))

  spec var done = 0
  var next: Size? = 0
  while next is some(at) {
    invariant 0 <= done <= @tree.size and is_link(next, @order, done)
    invariant writer.has_put(packet, old writer, old packet, tree_code(@tree[..done]))
    decreases @tree.size - done

    prove tree_code(@tree)
      == tree_code(@tree[..done]) + entry_code(@tree[done]) + tree_code(@tree[done + 1..])
    node = @nodes[at]
    if node.is_split and node.offer is some(offer) {
      writer.put(edit packet, 1, 1)
      node.region.block.write_split(offer.split, edit writer, edit packet)
    } else {
      writer.put(edit packet, 0, 1)
      writer.put_number(edit packet, level_of(node.region.tally.count))
    }

    next = node.next
    spec done += 1
  }
}
