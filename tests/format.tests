// Known sweeps give known bytes, and known bytes give known counts.

import crc
import flyby { Detector, Pool, decode }
import ./helpers/packets { packet_for, packet_from_bits, two_pools }
import ./helpers/tables { uneven_anodes }

test "the encoder writes a cut as it was worked out by hand" {
  detector = Detector(3, 1, 2, [2, 3])
  packet = packet_for(detector, [2, 0, 3, 0, 9, 11], 40)

  // The totals are 22 and 3, and a cut at energy 1 leaves 2 counts, and 20, which is level 17.
  expect packet == packet_from_bits(detector, "110110 100011  1 00 0  0 100010  0 110001")
  expect decode(detector, packet).counts == [1, 1, 0, 0, 10, 10]
}

test "the encoder writes a watched bin as it was worked out by hand" {
  detector = Detector(3, 1, 2)
  packet = packet_for(detector, [2, 2, 2, 2, 2, 3], 40, watched: [5])

  // The totals are 13 and 0. A window at energy 2 and elevation 1 has 3 counts, and leaves 10.
  expect packet == packet_from_bits(detector, "101101 100000  1 11 00 10 0 1  0 100011  0 101010")
}

test "the decoder reads a cut as it was worked out by hand" {
  detector = Detector(3, 1, 2, [2, 3])
  sweep = decode(detector, packet_from_bits(detector, two_pools))
  expect sweep.total == 12 and sweep.dead_total == 3
  expect sweep.counts == [1, 1, 0, 0, 5, 5]
  expect sweep.pools
    == [Pool { bins: [0, 1], count: 2, exposure: 2 }, Pool { bins: [4, 5], count: 10, exposure: 2 }]
}

test "a window's bins are left out of the pool around it" {
  detector = Detector(4, 1, 1)
  sweep =
    decode(detector, packet_from_bits(detector, "101100 100000  1 11 00 10  0 101001  0 100011"))
  expect sweep.counts == [1, 1, 9, 1]
  expect sweep.pools
    == [Pool { bins: [2], count: 9, exposure: 1 }, Pool { bins: [0, 1, 3], count: 3, exposure: 3 }]
}

test "without a number, a known sweep's leftover counts go to the known bins" {
  layout = Detector(32, 16, 8)
  (detector, checksum) = each(
    (layout, 3_458_801_665),
    (Detector(32, 16, 8, exposures: uneven_anodes(layout)), 1_370_006_588),
  )

  counts = List.filled_by(4096, bin => u32(if bin % 500 == 7 { bin } else { bin % 9 / 8 }))
  decoded = decode(detector, packet_for(detector, counts)).counts
  expect crc.crc32(0, decoded.map(count => u8.wrap(count))) == checksum
}
