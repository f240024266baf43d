import crc
import /tests/helpers/packets { packet_from_bits }

// A total of 12, 3 in dead bins, and a cut at energy 1 between pools of 2 and 10.
const two_pools = "101100 100011  1 00 0  0 100010  0 101010"

test "a packet, worked by hand" {
  detector = Detector(3, 1, 2, [2, 3])
  sweep = decode(detector, packet_from_bits(detector, two_pools), none)
  expect sweep.total == 12 and sweep.dead_total == 3
  expect sweep.counts == [1, 1, 0, 0, 5, 5]
  expect sweep.pools
    == [Pool { bins: [0, 1], count: 2, exposure: 2 }, Pool { bins: [4, 5], count: 10, exposure: 2 }]
}

test "a pool's exposure is the sum of its live bins', as the ground's table gives them" {
  (table, exposures) =
    each(([1, 1, 9, 0, 3, 3], [2, 6]), ([10, 10, 0, 7, 30, 30], [20, 60]), ([7; 6], [14, 14]))
  detector = Detector(3, 1, 2, [2, 3], table)
  sweep = decode(detector, packet_from_bits(detector, two_pools), none)
  expect sweep.pools.map(pool => pool.exposure) == exposures
}

test "a window's bins are left out of the pool around it" {
  detector = Detector(4, 1, 1)
  sweep = decode(
    detector,
    packet_from_bits(detector, "101100 100000  1 11 00 10  0 101001  0 100011"),
    none,
  )
  expect sweep.counts == [1, 1, 9, 1]
  expect sweep.pools
    == [Pool { bins: [2], count: 9, exposure: 1 }, Pool { bins: [0, 1, 3], count: 3, exposure: 3 }]
}

test "a packet that's cut short or has a flipped bit is refused" {
  detector = Detector(3, 1, 2, [2, 3])
  packet = packet_from_bits(detector, two_pools)
  for size in 0..packet.size {
    expect decode(detector, packet[..size], none) fails :bad_checksum
  }

  for bit in 0..8 * packet.size {
    var damaged = copy packet
    damaged[bit / 8] ^= u8(1) << (bit % 8)
    expect decode(detector, damaged, none) fails :bad_checksum
  }
}

test "a packet is refused if the ground has other dead bins than the spacecraft" {
  packet = packet_from_bits(Detector(3, 1, 2, [2, 3]), two_pools)
  expect decode(Detector(3, 1, 2, [2]), packet, none) fails :bad_checksum
}

test "a packet that no encoder could write is refused" {
  detector = Detector(3, 1, 2, [2, 3])
  fields = each(
    "101101 100011  1 00 0  0 100010  0 101010",  // The pools don't reach the total.
    "101100 100011  1 00 0  0 100010",  // A pool is missing.
    "101100 100011  0 101100  0 100000",  // There's a pool too many.
    "101100 100011  1 00 0  0 100010  1 00  0 100000  0 101010",  // A pool has only dead bins.
    "101100 100011  0 000000000000000000000 100000000000000000000000000",  // There's no such level.
  )

  expect decode(detector, packet_from_bits(detector, fields), none) fails :malformed
}

// Damage that comes with a good checksum reaches the rest of the decoder.
test "any fields are refused, or give a sweep that keeps the rules" (flips: List<u8>, tail: [u8]) {
  detector = Detector(3, 3, 2, [2, 3, 17])
  window_then_cut = "1 11 01 10 01 01 1  1 00  0 100011  0 01001000  0 100101"
  packet = packet_from_bits(detector, "000100101001 100011 {window_then_cut}")
  expect decode(detector, packet, none).counts.sum() == 265

  var fields = copy packet[..packet.size - 4]
  for flip in flips.first_items(3) { fields[flip / 8 % fields.size] ^= u8(1) << (flip % 8) }
  fields.extend(tail.first_items(flips.size / 4))
  fields.put_be32(crc.crc32(detector.fingerprint, fields))
  sweep = decode(detector, fields, none) catch e {
    expect e == :malformed
    return
  }

  expect sweep.counts.sum() == sweep.total and sweep.counts.all(count => count >= 0)
  expect sweep.pools.flat_map(pool => pool.bins).sorted()
    == List.filled_by(18, bin => Size(bin)).filter(bin => not detector.is_dead[bin])
}
