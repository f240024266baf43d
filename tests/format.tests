// Known sweeps give known bytes, and known bytes give known counts.

import crc
import flyby { Detector, Pool, Sweep, decode }
import ./helpers/packets { packet_for, packet_from_bits, sent, two_pools }
import ./helpers/places { by_place }
import ./helpers/tables { uneven_anodes, with_table }

test "the encoder writes a cut as it was worked out by hand" {
  detector = Detector(3, 1, 2, [2, 3])
  packet = packet_for(detector, [2, 0, 3, 0, 9, 11], 40)

  // The totals are 22 and 3, and a cut at energy 1 leaves 2 counts, and 20, which is level 17.
  expect packet == packet_from_bits(detector, "110110 100011  1 00 0  0 100010  0 110001")
  expect decode(detector, packet).counts == [1, 1, 0, 0, 10, 10]
}

test "the encoder writes a watched bin as it was worked out by hand" {
  detector = Detector(3, 1, 2)
  packet = packet_for(detector, [2, 2, 2, 2, 2, 3], 40, watched: [5])

  // The totals are 13 and 0. A window at energy 2 and elevation 1 has 3 counts, and leaves 10.
  expect packet == packet_from_bits(detector, "101101 100000  1 11 00 10 0 1  0 100011  0 101010")
}

test "the decoder reads a cut as it was worked out by hand" {
  detector = Detector(3, 1, 2, [2, 3])
  sweep = decode(detector, packet_from_bits(detector, two_pools))
  expect sweep.total == 12 and sweep.dead_total == 3
  expect sweep.counts == [1, 1, 0, 0, 5, 5]
  expect sweep.pools
    == [Pool { bins: [0, 1], count: 2, exposure: 2 }, Pool { bins: [4, 5], count: 10, exposure: 2 }]
}

test "a window's bins are left out of the pool around it" {
  detector = Detector(4, 1, 1)
  sweep =
    decode(detector, packet_from_bits(detector, "101100 100000  1 11 00 10  0 101001  0 100011"))
  expect sweep.counts == [1, 1, 9, 1]
  expect sweep.pools
    == [Pool { bins: [2], count: 9, exposure: 1 }, Pool { bins: [0, 1, 3], count: 3, exposure: 3 }]
}

test "without a number, a known sweep's leftover counts go to the known bins" {
  layout = Detector(32, 16, 8)
  (detector, checksum) = each(
    (layout, 3_458_801_665),
    (Detector(32, 16, 8, exposures: uneven_anodes(layout)), 1_370_006_588),
  )

  counts = List.filled_by(4096, bin => u32(if bin % 500 == 7 { bin } else { bin % 9 / 8 }))
  decoded = decode(detector, packet_for(detector, counts)).counts
  expect crc.crc32(0, decoded.map(count => u8.wrap(count))) == checksum
}

const three_counts: List<u32> = [0, 0, 0, 1, 0, 1, 0, 1]

test "a small pool's leftover counts go to the known bins, with a number or none" {
  detector = Detector(2, 2, 2)
  expect sent(detector, three_counts).pools.size == 1
  expect sent(detector, three_counts).counts == [0, 1, 0, 1, 0, 0, 1, 0]
  expect sent(detector, three_counts, number: 0).counts == [0, 1, 1, 0, 0, 0, 1, 0]
  expect sent(detector, three_counts, number: 1).counts == [1, 0, 0, 1, 0, 0, 1, 0]
}

test "a small pool's leftover counts go to the known bins, with a table" {
  detector = Detector(2, 2, 2, exposures: [1, 2, 3, 4, 5, 6, 7, 8])
  expect sent(detector, three_counts).counts == [0, 0, 0, 0, 1, 1, 0, 1]
  expect sent(detector, three_counts, number: 0).counts == [0, 0, 0, 0, 1, 1, 1, 0]
  expect sent(detector, three_counts, number: 1).counts == [0, 0, 0, 1, 1, 0, 0, 1]
}

// Each bin's position times its count, which changes if any count moves.
fn moment(sweep: Sweep) -> Int {
  var sum = 0
  for bin, count in sweep.counts { sum += bin * count }
  sum
}

test "a full packet with dead and watched bins has the known bytes and counts" {
  layout = Detector(32, 16, 8, List.filled_by(586, at => 7 * at))
  table = List.filled_by(4096, bin => 100 + bin % 8)
  (detector, checksum, moments) = each(
    (layout, u32(0xec1a_a649), [26_602_741_252, 26_602_741_934]),
    (with_table(layout, table), u32(0x1e9a_76f2), [26_603_432_115, 26_603_431_433]),
  )

  counts = by_place(detector, (e, a, l) => u32(detector.bin(e, a, l) % 3 + e * e * a))
  packet = packet_for(detector, counts, watched: [2602, 14, 5])
  expect packet.size == 256 and packet.be32(252) == checksum

  sweep = decode(detector, packet)
  expect sweep.pools.size == 80 and sweep.total == 8_571_777 and sweep.dead_total == 1_431_678
  expect [moment(sweep), moment(decode(detector, packet, 1042))] == moments
}
