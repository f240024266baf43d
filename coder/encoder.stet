// Grows a sweep's tree of splits, best first, and writes it as a packet.

import ./detector { Detector }
import ./noise { Tally }
import ./packet { Writer, checksum_bytes }
import ./queue { Queue }
import ./scale { level_of }
import ./search { Offer, Region, Search, pool_bits }
import ./split { whole }

// The bytes that the largest totals, one pool and the checksum take, so any sweep fits in them.
pub const min_allowance = 33

// Each pool after the first comes with a split. A pool takes at least 7 bits, and a split at
// least 3.
const min_bits_per_pool = 10

pub type BadInput = allowance_too_small | allowance_too_large | bad_sigmas | wrong_number_of_counts

BadInput is Shown {
  fn text(self) -> Text {
    match self {
      :allowance_too_small => "a packet needs an allowance of at least {min_allowance} bytes"
      :allowance_too_large => "the packet's buffer is larger than the encoder's max_allowance"
      :bad_sigmas => "sigmas has to be a finite number that isn't negative"
      :wrong_number_of_counts => "a sweep has to have one count for each bin, dead or live"
    }
  }
}

data Node {
  region: Region,
  // The split that was taken, or while the node is a pool, its best one.
  offer: Offer? = none,
  is_split: Bool = false,
  // The node that follows this one in the packet. Keeping that order saves a recursion.
  next: Size? = none,
}

pub type Encoder {
  pub readonly max_allowance: Int,
  search: Search,
  // The first `node_count` are this sweep's tree, in the order that they were made.
  nodes: List<Node>,
  node_count: Size = 0,
  // The pools that have an offer, by its significance.
  queue: Queue,
}

// Sets aside all the memory that's needed to encode sweeps in packets of up to `max_allowance`
// bytes. `sigmas` is how far a difference has to stand out from counting noise to be kept.
pub fn Encoder.new(detector: Detector, max_allowance: Int, sigmas: F64 = 3.0) -> Encoder
    fails BadInput {
  if max_allowance < min_allowance { fail :allowance_too_small }
  if not (sigmas.is_finite() and sigmas >= 0.0) { fail :bad_sigmas }

  max_pools = Size(min(i128(max_allowance) * 8 / min_bits_per_pool, i128(detector.bins())))
  unused = Node {
    region: Region { label: 0, block: whole(detector), tally: Tally {}, bins: proof_only([]) },
  }

  Encoder {
    max_allowance,
    search: Search(detector, sigmas),
    nodes: List.filled(2 * max_pools - 1, unused),
    queue: Queue(max_pools),
  }
}

// Writes a sweep's packet at the start of `packet`, and returns how many bytes it took. The size of
// `packet` is this sweep's allowance. `counts` is in the order of `Detector.bin`.
pub fn Encoder.encode(edit self, counts: [u32], edit packet: [u8]) -> Size fails BadInput {
  claim never allocates
  claim if succeeds { result <= packet.size }

  // No sweep is refused for what it counted.
  claim succeeds
    == (counts.size == old @search.detector.bins()
      and min_allowance <= packet.size <= old @max_allowance)

  if counts.size != @search.detector.bins() { fail :wrong_number_of_counts }
  if packet.size < min_allowance { fail :allowance_too_small }
  if packet.size > @max_allowance { fail :allowance_too_large }

  (root, dead_total) = @search.start(counts)
  var writer = Writer {}
  writer.put_number(edit packet, root.tally.count)
  writer.put_number(edit packet, dead_total)

  room = 8 * (packet.size - checksum_bytes) - writer.position - pool_bits(root.tally.count)
  @grow_tree(counts, root, room)
  @write_tree(edit writer, edit packet)
  writer.seal(edit packet, @search.detector.fingerprint)
}

// Takes the most significant split that fits, until none is left. They add at most `budget` bits.
fn Encoder.grow_tree(edit self, counts: [u32], root: Region, budget: Int) {
  @queue.clear()
  @nodes[0] = Node { region: root }
  @node_count = 1

  var room = budget
  @seek_offer(counts, 0, room)
  while @queue.pop() is some(at) {
    offer = @nodes[at].offer else panic("a pool is queued only with an offer")
    if offer.bits > room {
      // The pool may have a lesser split that still fits, which has to wait its own turn. Since the
      // room only shrinks, no pool's best offer can ever beat the one that it's queued with.
      @seek_offer(counts, at, room)
      continue
    }

    room -= offer.bits
    (inside, rest) = @split_node(counts, at, offer)
    @seek_offer(counts, inside, room)
    @seek_offer(counts, rest, room)
  }
}

fn Encoder.seek_offer(edit self, counts: [u32], at: Size, room: Int) {
  @nodes[at].offer = @search.best_offer(counts, @nodes[at].region, room)
  if @nodes[at].offer is some(offer) { @queue.push(at, offer.significance) }
}

// Returns the two new nodes.
fn Encoder.split_node(edit self, counts: [u32], at: Size, offer: Offer) -> (Size, Size) {
  (inside, rest) = @search.divide(proof_only(counts), @nodes[at].region, offer)
  first = @node_count
  @nodes[first] = Node { region: inside, next: first + 1 }
  @nodes[first + 1] = Node { region: rest, next: @nodes[at].next }
  @node_count += 2
  @nodes[at].is_split = true
  @nodes[at].next = first
  (first, first + 1)
}

fn Encoder.write_tree(self, edit writer: Writer, edit packet: [u8]) {
  var next: Size? = 0
  while next is some(at) {
    node = @nodes[at]
    if node.is_split and node.offer is some(offer) {
      writer.put(edit packet, 1, 1)
      node.region.block.write_split(offer.split, edit writer, edit packet)
    } else {
      writer.put(edit packet, 0, 1)
      writer.put_number(edit packet, level_of(node.region.tally.count))
    }

    next = node.next
  }
}
