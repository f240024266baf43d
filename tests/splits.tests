// Beams, lines and rings that stand out from the noise arrive, and no pool hides one while there's
// room. coder/encoder.tests checks the order of the splits, for which it has to see the tree.

import flyby { Detector, Pool, Sweep, decode, min_allowance }
import random
import /coder/packet { Reader }
import /coder/split as splitting { Block }
import /demo/sky { observe, plasma }
import ./helpers/boxes { centers, each_in_box, faint_boxes, shapes }
import ./helpers/detectors { real_size_detector, small_detector, with_live }
import ./helpers/packets { packet_for, sent }
import ./helpers/places { all_bins, bins_where, by_place, place_of }
import ./helpers/skies { is_in_beam }
import ./helpers/tables { drawn_table, seen_through, uneven_anodes, with_table }

// Expects one pool to be the feature, and one other to have the rest.
fn expect_lifted(sweep: Sweep, feature: [Size], counted: Int, within: Int) {
  expect sweep.pools.size == 2 and sweep.pools.any(pool => pool.bins == feature)
  expect (feature.sum(bin => sweep.counts[bin]) - counted).abs() <= within
  expect sweep.counts.sum() == sweep.total
}

test "a beam arrives, with or without a stray count elsewhere" {
  (stray, total) = each((u32(10), 41_150), (u32(22), 41_162))
  detector = Detector(32, 16, 8)
  var counts = by_place(detector, (e, a, l) => if is_in_beam(e, a, l) { u32(17) } else { 10 })
  counts[detector.bin(16, 8, 4)] = 18
  counts[detector.bin(3, 2, 1)] = stray
  sweep = sent(detector, counts, 512)
  expect sweep.total == total
  expect_lifted(sweep, bins_where(detector, is_in_beam), 460, within: 21)
}

test "a line at one energy arrives, even in the smallest packet" {
  detector = Detector(32, 16, 8)
  counts = by_place(detector, (e, _, _) => if e == 16 { u32(17) } else { 10 })
  sweep = sent(detector, counts, each(512, min_allowance))
  expect sweep.total == 41_856
  expect_lifted(sweep, bins_where(detector, (e, _, _) => e == 16), 2176, within: 46)
}

test "a dark azimuth arrives" {
  detector = Detector(32, 16, 8)
  counts = by_place(detector, (_, a, _) => if a == 8 { u32(8) } else { 10 })
  sweep = sent(detector, counts, 512)
  expect sweep.total == 40_448
  expect_lifted(sweep, bins_where(detector, (_, a, _) => a == 8), 2048, within: 45)
}

test "a ring at one energy and one elevation arrives" {
  detector = Detector(32, 16, 8)
  counts = by_place(detector, (e, _, l) => if e == 16 and l == 4 { u32(22) } else { 10 })
  sweep = sent(detector, counts, 512)
  expect sweep.total == 41_152
  expect_lifted(sweep, bins_where(detector, (e, _, l) => e == 16 and l == 4), 352, within: 18)
}

test "a line arrives across a dead azimuth" {
  detector = with_live(Detector(32, 16, 8), (_, a, _) => a != 11)
  counts =
    by_place(detector, (e, a, _) => if a == 11 { u32(500) } else if e == 16 { 17 } else { 10 })
  sweep = sent(detector, counts, 512)
  expect sweep.total == 39_240 and sweep.dead_total == 128_000
  expect_lifted(sweep, bins_where(detector, (e, a, _) => e == 16 and a != 11), 2040, within: 45)
  expect bins_where(detector, (_, a, _) => a == 11).all(bin => sweep.counts[bin] == 0)
}

test "a beam of one bin stays in that bin, in a small packet" (seed: u32) {
  detector = Detector(32, 16, 8)
  var rng = random.new(seed), rates = List.filled(detector.bins(), 10.0)
  beam = rng.below(detector.bins())
  rates[beam] = 120.0
  counts = observe(rates, edit rng)
  sweep = sent(detector, counts, min_allowance)
  expect (sweep.counts[beam] - counts[beam]).pow(2) <= counts[beam]
  expect sweep.pools.any(pool => pool.bins == [beam])
}

test "a beam beside a bright plasma stays in its bin" {
  detector = Detector(32, 16, 8)
  var rng = random.new(each(0..5)), rates = plasma(detector, 200.0)
  beam = detector.bin(26, 13, 4)
  rates[beam] += 90.0
  expect sent(detector, observe(rates, edit rng), 256).pools.any(pool => pool.bins == [beam])
}

// Expects a feature on a background of 10 to keep most of its contrast, in each of 20 sweeps.
fn expect_arrives(mean: F64, is_in: fn(Int, Int, Int) -> Bool) {
  detector = Detector(32, 16, 8)
  feature = bins_where(detector, is_in)
  var rng = random.new(1), rates = List.filled(4096, 10.0)
  for bin in feature { rates[bin] = mean }
  for _ in 0..20 {
    counts = observe(rates, edit rng)
    sweep = sent(detector, counts, 512)
    expect 2 * feature.sum(bin => sweep.counts[bin] - 10)
      > feature.sum(bin => Int(counts[bin]) - 10)
  }
}

test "a beam arrives though none of its bins stands out alone" {
  expect_arrives(16.0, (e, a, l) => 15 <= e <= 17 and 7 <= a <= 9 and 3 <= l <= 5)
}

test "a line at one energy arrives through counting noise" {
  expect_arrives(15.0, (e, _, _) => e == 16)
}

// The mean squared distance from the true rates, where counting noise alone gives 1.
fn distance(counts: [Int], rates: [F64]) -> F64 {
  var sum = 0.0
  for bin, rate in rates { sum += (F64(counts[bin]) - rate).powi(2) / rate }
  sum / F64(rates.size)
}

test "a larger packet comes closer to the plasma, until it's closer than the raw counts" {
  detector = Detector(32, 16, 8)
  var rng = random.new(1)
  rates = plasma(detector, 50.0)
  counts = observe(rates, edit rng)
  small = distance(sent(detector, counts, 64).counts, rates)
  medium = distance(sent(detector, counts, 112).counts, rates)
  large = distance(sent(detector, counts, 1024).counts, rates)
  expect small > medium and medium > large
  expect large < distance(counts.map(count => Int(count)), rates)
}

fn log_likelihood(count: Int, exposure: Int) -> F64 {
  if count == 0 { 0.0 } else { F64(count) * (F64(count) / F64(exposure)).ln() }
}

// What each of a packet's pools spans, in order.
fn blocks_of(detector: Detector, packet: [u8]) -> List<Block> {
  var reader = Reader(packet, detector.fingerprint), blocks = List<Block>()
  var unread: List<Block> = [splitting.whole(detector)]
  _ = (reader.get_number(), reader.get_number())
  while unread.pop() is some(block) {
    if reader.get(1) == 1 {
      split = block.read_split(edit reader)
      unread.extend([block.rest(split), block.inside(split)])
    } else {
      _ = reader.get_number()
      blocks.push(block)
    }
  }

  blocks
}

fn dead_bins_in(block: Block, detector: Detector) -> Int {
  all_bins(detector).count(bin => {
    place = place_of(detector, bin)
    detector.is_dead[bin]
      and [0, 1, 2].all(axis => block.spans[axis].start <= place[axis] < block.spans[axis].end)
  })
}

fn expect_nothing_hidden(
  detector: Detector,
  table: [Int],
  counts: [u32],
  pool: Pool,
  block: Block,
) {
  var is_member = List.filled(detector.bins(), false)
  for bin in pool.bins { is_member[bin] = true }
  total = pool.bins.sum(bin => Int(counts[bin]))
  whole = pool.bins.sum(bin => table[bin])
  noise_limit = 9.0 + 2.0 * F64(pool.bins.size + dead_bins_in(block, detector)).ln()

  for shape in shapes() {
    for center in centers(detector, shape) {
      var exposure = 0, count = 0
      each_in_box(detector, center, shape, bin => {
        if is_member[bin] {
          (exposure, count) = (exposure + table[bin], count + counts[bin])
        }
      })

      apart = log_likelihood(count, exposure) + log_likelihood(total - count, whole - exposure)
      expect 2.0 * (apart - log_likelihood(total, whole)) <= noise_limit + 1e-3
    }
  }
}

// With room to spare, no pool that reaches the ground hides a box that stands out from the rest of
// it. This looks only at what was counted and what was decoded, and takes nothing from the tree but
// what each pool spans.
fn expect_no_pool_hides_a_box(detector: Detector, counts: [u32], table: [Int]? = none) {
  ones = List.filled(detector.bins(), 1)
  packet = packet_for(detector, counts, 4096)
  blocks = blocks_of(detector, packet)
  for at, pool in decode(detector, packet).pools {
    expect_nothing_hidden(detector, table else ones, counts, pool, blocks[at])
  }
}

test "no pool hides a box of any listed shape, wherever it lies" (seed: u32) {
  var rng = random.new(seed)
  detector = small_detector([8, 6, 6], edit rng)
  rates = faint_boxes(detector, rng.between(1, 3), edit rng)
  expect_no_pool_hides_a_box(detector, observe(rates, edit rng))
}

test "no pool hides a box on a detector of a real size" {
  set_time_limit(120s)
  var rng = random.new(each(0..24))
  detector = real_size_detector(edit rng)
  rates = faint_boxes(detector, rng.between(2, 6), edit rng)
  expect_no_pool_hides_a_box(detector, observe(rates, edit rng))
}

test "no pool hides a box that's seen through a table" (seed: u32) {
  var rng = random.new(seed)
  layout = small_detector([8, 6, 6], edit rng)
  table = drawn_table(layout, edit rng)
  rates = seen_through(table, faint_boxes(layout, rng.between(1, 3), edit rng))
  expect_no_pool_hides_a_box(with_table(layout, table), observe(rates, edit rng), table)
}

test "no pool hides a box that's seen through a table of a real size" {
  set_time_limit(120s)
  seed = each(0..12)
  var rng = random.new(seed)
  layout = real_size_detector(edit rng)
  table = if seed < 3 { uneven_anodes(layout) } else { drawn_table(layout, edit rng) }
  rates = seen_through(table, faint_boxes(layout, rng.between(2, 6), edit rng))
  expect_no_pool_hides_a_box(with_table(layout, table), observe(rates, edit rng), table)
}

test "equally significant splits are taken in the known order, with or without a table" {
  table = List.filled_by(4096, bin => if bin == 0 { 2 } else { 1 })
  detector = each(Detector(32, 16, 8), Detector(32, 16, 8, exposures: table))
  counts = List.filled_by(4096, bin => u32(if [100, 1300, 2602, 3801].has(bin) { 50 } else { 0 }))
  packet = packet_for(detector, counts)
  pools = decode(detector, packet).pools
  expect packet.size == 21 and pools.size == 5 and pools[4].bins.size == 4092
  expect pools[..4].map(pool => pool.bins) == [[1300], [2602], [3801], [100]]
}
