// Splits and shares go by the ratios among the live bins' exposures, and by nothing else in a
// table.

import flyby { Detector, Pool, decode, min_allowance }
import random
import /demo/sky { observe }
import ./helpers/boxes { faint_boxes }
import ./helpers/packets { packet_for, packet_from_bits, sent, two_pools }
import ./helpers/tables { drawn_table, seen_through, uneven_anodes, with_table }

const ramp: List<u32> = [100, 200, 300, 400]

test "counts in proportion to exposure are one pool, at any scale of the table" {
  (table, exposure) = each(([1, 2, 3, 4], 10), ([10, 20, 30, 40], 100))
  detector = Detector(4, 1, 1, exposures: table)
  sweep = sent(detector, ramp)
  expect packet_for(detector, ramp).size == 8 and sweep.counts == [100, 200, 300, 400]
  expect sweep.pools == [Pool { bins: [0, 1, 2, 3], count: 1000, exposure }]
  expect packet_for(detector, ramp) == packet_for(Detector(4, 1, 1, exposures: [1, 2, 3, 4]), ramp)
}

test "equal exposures give the packet and the counts that no table does" {
  (detector, layout) = (Detector(4, 1, 1, exposures: [7, 7, 7, 7]), Detector(4, 1, 1))
  expect packet_for(detector, ramp) == packet_for(layout, ramp)
  expect packet_for(detector, ramp).size == 13
  sweep = sent(each(detector, layout), ramp)
  expect sweep.pools.size == 4 and sweep.counts == [104, 203, 293, 400]
}

test "tables with the same ratios give the same packets and counts" (seed: u32, number: Int?) {
  var rng = random.new(seed)
  layout = Detector(rng.between(2, 8), rng.between(1, 6), rng.between(1, 6), [1])
  ratios = if rng.chance(0.2) {
    List.filled(layout.bins(), 1)
  } else {
    drawn_table(layout, edit rng)
  }

  factor = rng.between(1, 65_535 / (try ratios.max()))
  var table = ratios.map(ratio => ratio * factor)
  table[1] = rng.below(65_536)

  (first, second) = (with_table(layout, ratios), with_table(layout, table))
  counts = observe(seen_through(ratios, faint_boxes(layout, 2, edit rng)), edit rng)
  packet = packet_for(first, counts)
  expect packet_for(second, counts) == packet
  (sweep, scaled) = (decode(first, packet, number), decode(second, packet, number))
  expect scaled.counts == sweep.counts
  expect scaled.pools == sweep.pools.map(pool => Pool { ..pool, exposure: pool.exposure * factor })
}

test "a bright, even sky spends nothing on the instrument's pattern" {
  layout = Detector(32, 16, 8)
  table = uneven_anodes(layout)
  counts = table.map(exposure => u32(5 * exposure))
  detector = with_table(layout, table)
  sweep = sent(detector, counts)
  expect table.sum() == 261_248 and sweep.total == 1_306_240
  expect packet_for(detector, counts).size == 12 and sweep.pools.size == 1
  expect sweep.counts == counts.map(count => Int(count))

  expect packet_for(layout, counts).size == 238 and sent(layout, counts).pools.size == 84
}

test "a beam in an insensitive bin arrives" {
  layout = Detector(8, 4, 4)
  beam = layout.bin(3, 0, 2)
  var table = List.filled(128, 10)
  table[beam] = 2
  detector = with_table(layout, table)
  sweep = sent(detector, [50; 128])
  expect packet_for(detector, [50; 128]).size == 12 and sweep.pools[0].bins == [beam]
  expect sweep.pools.map(pool => (Int(pool.count), pool.exposure)) == [(52, 2), (6348, 1270)]
  expect sent(layout, [50; 128]).pools.size == 1
}

test "a dead bin's exposure has no effect" {
  (detector, counts) = (Detector(4, 1, 1, [1], [1, 0, 3, 4]), [u32(10), 9, 30, 40])
  sweep = sent(detector, counts)
  expect sweep.total == 80 and sweep.dead_total == 9 and sweep.counts == [10, 0, 30, 40]
  expect sweep.pools.map(pool => pool.exposure) == [8]
  expect packet_for(Detector(4, 1, 1, [1], [2, 65_535, 6, 8]), counts)
    == packet_for(detector, counts)
}

test "the largest counts and exposures aren't clipped" {
  var table = List.filled(65_536, 65_535)
  table[0] = 65_534
  detector = Detector(64, 64, 16, exposures: table)
  counts = List.filled(65_536, u32.max_value())
  packet = packet_for(detector, counts, each(256, min_allowance))
  sweep = decode(detector, packet)
  expect packet.size == 22 and sweep.pools.map(pool => pool.exposure) == [4_294_901_759]
  expect sweep.counts[0] is 4_294_901_758 | 4_294_901_759
  expect sweep.counts[1..].all(count => count is 4_294_967_296 | 4_294_967_297)
  expect sweep.counts.sum() == 281_474_976_645_120
}

test "the brightest even sky is one pool, though one bin has a tiny share of its exposure" {
  var table = List.filled(65_536, 65_535)
  table[each(0, 40_000, 65_535)] = 1
  counts = table.map(exposure => u32(65_537 * exposure))
  sweep = sent(Detector(64, 64, 16, exposures: table), counts)
  expect sweep.pools.size == 1 and sweep.counts == counts.map(count => Int(count))
}

test "a pool's exposure is the sum of its live bins', as the ground's table gives them" {
  (table, exposures) =
    each(([1, 1, 9, 0, 3, 3], [2, 6]), ([10, 10, 0, 7, 30, 30], [20, 60]), ([7; 6], [14, 14]))
  detector = Detector(3, 1, 2, [2, 3], table)
  sweep = decode(detector, packet_from_bits(detector, two_pools))
  expect sweep.pools.map(pool => pool.exposure) == exposures
}
