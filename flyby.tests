import ./tests/helpers/packets { packet_for, packet_from_bits, sent }
import ./tests/helpers/places { by_place }
import ./tests/helpers/skies { is_in_beam, rough_sky }

test "a packet, worked by hand" {
  detector = Detector(3, 1, 2, [2, 3])
  packet = packet_for(detector, [2, 0, 3, 0, 9, 11], 40)

  // The totals are 22 and 3, and a cut at energy 1 leaves 2 counts, and 20, which is level 17.
  expect packet == packet_from_bits(detector, "110110 100011  1 00 0  0 100010  0 110001")
  expect decode(detector, packet).counts == [1, 1, 0, 0, 10, 10]
}

test "an empty sweep comes back empty" {
  detector = Detector(4, 4, 4)
  sweep = sent(detector, [0; 64], 100)
  expect sweep.total == 0 and sweep.counts == List.filled(64, 0) and sweep.pools.size == 1
}

test "the largest sweep fits in the smallest allowance" {
  dead = List.filled_by(each(0, 1, 32_767, 32_768, 65_535), bin => bin)
  detector = Detector(64, 64, 16, dead)
  sweep = sent(detector, List.filled(65_536, u32.max_value()), min_allowance)
  expect sweep.total == (65_536 - dead.size) * 0xffff_ffff
  expect sweep.dead_total == dead.size * 0xffff_ffff
  expect sweep.counts[dead.size..].all(count => count == 0xffff_ffff)
}

test "an encoder keeps nothing from one sweep to the next" (first: [u32; 12], second: [u32; 12]) {
  detector = Detector(3, 2, 2, [7])
  var craft = Encoder(detector, 100), packet = [u8(0); 100]
  _ = craft.encode(first, edit packet)
  size = craft.encode(second, edit packet[..40])
  expect packet[..size] == packet_for(detector, second, 40)
}

test "bad settings are refused" {
  detector = Detector(2, 1, 1)
  expect Encoder(detector, each(Int.min_value(), 0, 32)) fails :allowance_too_small
  expect Encoder(detector, 40, each(-1.0, F64.nan(), F64.infinity())) fails :bad_sigmas
  expect Encoder(detector, Int.max_value()) succeeds
}

test "a refused sweep leaves the buffer alone" {
  var craft = Encoder(Detector(2, 1, 1), 40), packet = [u8(9); 41]
  expect craft.encode([1, 2, 3], edit packet[..40]) fails :wrong_number_of_counts
  expect craft.encode([1, 2], edit packet[..32]) fails :allowance_too_small
  expect craft.encode([1, 2], edit packet) fails :allowance_too_large
  expect packet.all(byte => byte == 9)
}

test "an encoder keeps nothing from a sweep of a real size" {
  detector = Detector(32, 16, 8, [40])
  beam = by_place(detector, (e, a, l) => if is_in_beam(e, a, l) { u32(17) } else { 10 })
  var craft = Encoder(detector, 512), packet = [u8(0); 512]
  for counts in [rough_sky(), beam, rough_sky()] {
    size = craft.encode(counts, edit packet)
    expect packet[..size] == packet_for(detector, counts, 512)
  }
}

test "a dead bin's reading takes a few bytes of the packet, and changes nothing else" {
  detector = Detector(32, 16, 8, [40])
  var counts = rough_sky()
  counts[40] = 0
  silent = sent(detector, counts, 100)

  // A total of 0 takes 6 bits, and this one takes 54.
  counts[40] = 1 << 29
  expect sent(detector, counts, 106) == Sweep { ..silent, dead_total: 1 << 29 }
}

test "a full packet is refused if it's cut short, padded, or has a burst of wrong bits" {
  detector = Detector(32, 16, 8)
  packet = packet_for(detector, rough_sky(), 512)
  expect packet.size > 500 and decode(detector, concat([packet, [u8(0)]])) fails :bad_checksum
  for size in 0..packet.size { expect decode(detector, packet[..size]) fails :bad_checksum }

  burst = each(1, 2, 9, 32)
  for start in 0..=8 * packet.size - burst {
    var damaged = copy packet
    for bit in start..start + burst { damaged[bit / 8] ^= u8(128) >> (bit % 8) }
    expect decode(detector, damaged) fails :bad_checksum
  }
}

test "a packet with a watched bin, worked by hand" {
  detector = Detector(3, 1, 2)
  packet = packet_for(detector, [2, 2, 2, 2, 2, 3], 40, watched: [5])

  // The totals are 13 and 0. A window at energy 2 and elevation 1 has 3 counts, and leaves 10.
  expect packet == packet_from_bits(detector, "101101 100000  1 11 00 10 0 1  0 100011  0 101010")
}
