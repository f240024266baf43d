// With room to spare, no pool that reaches the ground hides a box that stands out from the rest of
// it. This looks only at what was counted and what was decoded, and takes nothing from the tree but
// what each pool spans.

import flyby { Detector, Encoder, Pool }
import random
import /coder/packet { Reader }
import /coder/split as splits { Block }
import /tests/helpers/boxes { centers, each_in_box, faint_boxes, shapes }
import ./sky { observe }
import /tests/helpers/tables { drawn_table, seen_through, uneven_anodes, with_table }
import /tests/helpers/packets { packet_for }
import /tests/helpers/places { all_bins, place_of }
import /tests/helpers/detectors { real_size_detector, small_detector }

fn log_likelihood(count: Int, exposure: Int) -> F64 {
  if count == 0 { 0.0 } else { F64(count) * (F64(count) / F64(exposure)).ln() }
}

// What each of a packet's pools spans, in order.
fn blocks_of(detector: Detector, packet: [u8]) -> List<Block> {
  var reader = Reader(packet, detector.fingerprint), blocks = List<Block>()
  var unread: List<Block> = [splits.whole(detector)]
  _ = (reader.get_number(), reader.get_number())
  while unread.pop() is some(block) {
    if reader.get(1) == 1 {
      split = block.read_split(edit reader)
      unread.extend([block.rest(split), block.inside(split)])
    } else {
      _ = reader.get_number()
      blocks.push(block)
    }
  }

  blocks
}

fn dead_bins_in(block: Block, detector: Detector) -> Int {
  all_bins(detector).count(bin => {
    place = place_of(detector, bin)
    detector.is_dead[bin]
      and [0, 1, 2].all(axis => block.spans[axis].start <= place[axis] < block.spans[axis].end)
  })
}

fn expect_nothing_hidden(
  detector: Detector,
  table: [Int],
  counts: [u32],
  pool: Pool,
  block: Block,
) {
  var is_member = List.filled(detector.bins(), false)
  for bin in pool.bins { is_member[bin] = true }
  total = pool.bins.sum(bin => Int(counts[bin]))
  whole = pool.bins.sum(bin => table[bin])
  noise_limit = 9.0 + 2.0 * F64(pool.bins.size + dead_bins_in(block, detector)).ln()

  for shape in shapes() {
    for center in centers(detector, shape) {
      var exposure = 0, count = 0
      each_in_box(detector, center, shape, bin => {
        if is_member[bin] {
          (exposure, count) = (exposure + table[bin], count + counts[bin])
        }
      })

      apart = log_likelihood(count, exposure) + log_likelihood(total - count, whole - exposure)
      expect 2.0 * (apart - log_likelihood(total, whole)) <= noise_limit + 1e-3
    }
  }
}

fn expect_no_pool_hides_a_box(detector: Detector, counts: [u32], table: [Int]? = none) {
  ones = List.filled(detector.bins(), 1)
  packet = packet_for(detector, counts, 4096)
  blocks = blocks_of(detector, packet)
  for at, pool in flyby.decode(detector, packet).pools {
    expect_nothing_hidden(detector, table else ones, counts, pool, blocks[at])
  }
}

test "no pool hides a box of any listed shape, wherever it lies" (seed: u32) {
  var rng = random.new(seed)
  detector = small_detector([8, 6, 6], edit rng)
  rates = faint_boxes(detector, rng.between(1, 3), edit rng)
  expect_no_pool_hides_a_box(detector, observe(rates, edit rng))
}

test "no pool hides a box on a detector of a real size" {
  set_time_limit(120s)
  var rng = random.new(each(0..24))
  detector = real_size_detector(edit rng)
  rates = faint_boxes(detector, rng.between(2, 6), edit rng)
  expect_no_pool_hides_a_box(detector, observe(rates, edit rng))
}

test "no pool hides a box that's seen through a table" (seed: u32) {
  var rng = random.new(seed)
  layout = small_detector([8, 6, 6], edit rng)
  table = drawn_table(layout, edit rng)
  rates = seen_through(table, faint_boxes(layout, rng.between(1, 3), edit rng))
  expect_no_pool_hides_a_box(with_table(layout, table), observe(rates, edit rng), table)
}

test "no pool hides a box that's seen through a table of a real size" {
  set_time_limit(120s)
  seed = each(0..12)
  var rng = random.new(seed)
  layout = real_size_detector(edit rng)
  table = if seed < 3 { uneven_anodes(layout) } else { drawn_table(layout, edit rng) }
  rates = seen_through(table, faint_boxes(layout, rng.between(2, 6), edit rng))
  expect_no_pool_hides_a_box(with_table(layout, table), observe(rates, edit rng), table)
}
