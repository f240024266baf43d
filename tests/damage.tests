// A packet that's damaged, or was made for another detector, is refused and never crashes the
// decoder.

import crc
import flyby { Detector, decode }
import ./helpers/packets { packet_for, packet_from_bits, two_pools }
import ./helpers/skies { rough_sky }

test "a packet that's cut short or has a flipped bit is refused" {
  detector = Detector(3, 1, 2, [2, 3])
  packet = packet_from_bits(detector, two_pools)
  for size in 0..packet.size { expect decode(detector, packet[..size]) fails :bad_checksum }

  for bit in 0..8 * packet.size {
    var damaged = copy packet
    damaged[bit / 8] ^= u8(1) << (bit % 8)
    expect decode(detector, damaged) fails :bad_checksum
  }
}

test "a full packet is refused if it's cut short, padded, or has a burst of wrong bits" {
  detector = Detector(32, 16, 8)
  packet = packet_for(detector, rough_sky(), 512)
  expect packet.size > 500 and decode(detector, concat([packet, [u8(0)]])) fails :bad_checksum
  for size in 0..packet.size { expect decode(detector, packet[..size]) fails :bad_checksum }

  burst = each(1, 2, 9, 32)
  for start in 0..=8 * packet.size - burst {
    var damaged = copy packet
    for bit in start..start + burst { damaged[bit / 8] ^= u8(128) >> (bit % 8) }
    expect decode(detector, damaged) fails :bad_checksum
  }
}

test "a packet is refused if the ground has other dead bins than the spacecraft" {
  packet = packet_from_bits(Detector(3, 1, 2, [2, 3]), two_pools)
  expect decode(Detector(3, 1, 2, [2]), packet) fails :bad_checksum
}

test "a packet is refused with other ratios, or with no table" {
  (detector, layout) = (Detector(4, 1, 1, exposures: [1, 2, 3, 4]), Detector(4, 1, 1))
  counts: List<u32> = [100, 200, 300, 400]
  other = each(Detector(4, 1, 1, exposures: [1, 2, 3, 5]), layout)
  expect decode(other, packet_for(detector, counts)) fails :bad_checksum
  expect decode(detector, packet_for(other, counts)) fails :bad_checksum
}

test "a packet that no encoder could write is refused" {
  detector = Detector(3, 1, 2, [2, 3])
  fields = each(
    "101101 100011  1 00 0  0 100010  0 101010",  // The pools don't reach the total.
    "101100 100011  1 00 0  0 100010",  // A pool is missing.
    "101100 100011  0 101100  0 100000",  // There's a pool too many.
    "101100 100011  1 00 0  0 100010  1 00  0 100000  0 101010",  // A pool has only dead bins.
    "101100 100011  0 000000000000000000000 100000000000000000000000000",  // There's no such level.
  )

  expect decode(detector, packet_from_bits(detector, fields)) fails :malformed
}

// Damage that comes with a good checksum reaches the rest of the decoder.
test "any fields are refused, or give a sweep that keeps the rules" (flips: List<u8>, tail: [u8]) {
  detector = Detector(3, 3, 2, [2, 3, 17])
  window_then_cut = "1 11 01 10 01 01 1  1 00  0 100011  0 01001000  0 100101"
  packet = packet_from_bits(detector, "000100101001 100011 {window_then_cut}")
  expect decode(detector, packet).counts.sum() == 265

  var fields = copy packet[..packet.size - 4]
  for flip in flips.first_items(3) { fields[flip / 8 % fields.size] ^= u8(1) << (flip % 8) }
  fields.extend(tail.first_items(flips.size / 4))
  fields.put_be32(crc.crc32(detector.fingerprint, fields))
  sweep = decode(detector, fields) catch e {
    expect e == :malformed
    return
  }

  expect sweep.counts.sum() == sweep.total and sweep.counts.all(count => count >= 0)
  expect sweep.pools.flat_map(pool => pool.bins).sorted()
    == List.filled_by(18, bin => Size(bin)).filter(bin => not detector.is_dead[bin])
}
