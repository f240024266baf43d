import ./tests/helpers/packets { packet_for, packet_from_bits, sent }
import ./tests/helpers/places { bins_where, by_place }
import ./tests/helpers/detectors { with_live }

test "a packet, worked by hand" {
  detector = Detector(3, 1, 2, [2, 3])
  packet = packet_for(detector, [2, 0, 3, 0, 9, 11], 40)

  // The totals are 22 and 3, and a cut at energy 1 leaves 2 counts, and 20, which is level 17.
  expect packet == packet_from_bits(detector, "110110 100011  1 00 0  0 100010  0 110001")
  expect decode(detector, packet).counts == [1, 1, 0, 0, 10, 10]
}

test "an empty sweep comes back empty" {
  detector = Detector(4, 4, 4)
  sweep = sent(detector, [0; 64], 100)
  expect sweep.total == 0 and sweep.counts == List.filled(64, 0) and sweep.pools.size == 1
}

test "the largest sweep fits in the smallest allowance" {
  dead = List.filled_by(each(0, 1, 32_767, 32_768, 65_535), bin => bin)
  detector = Detector(64, 64, 16, dead)
  sweep = sent(detector, List.filled(65_536, u32.max_value()), min_allowance)
  expect sweep.total == (65_536 - dead.size) * 0xffff_ffff
  expect sweep.dead_total == dead.size * 0xffff_ffff
  expect sweep.counts[dead.size..].all(count => count == 0xffff_ffff)
}

test "an encoder keeps nothing from one sweep to the next" (first: [u32; 12], second: [u32; 12]) {
  detector = Detector(3, 2, 2, [7])
  var craft = Encoder(detector, 100), packet = [u8(0); 100]
  _ = craft.encode(first, edit packet)
  size = craft.encode(second, edit packet[..40])
  expect packet[..size] == packet_for(detector, second, 40)
}

test "bad settings are refused" {
  detector = Detector(2, 1, 1)
  expect Encoder(detector, each(Int.min_value(), 0, 32)) fails :allowance_too_small
  expect Encoder(detector, 40, each(-1.0, F64.nan(), F64.infinity())) fails :bad_sigmas
  expect Encoder(detector, Int.max_value()) succeeds
}

test "a split is taken only if it stands out by more than sigmas" {
  // Cutting 100 from 155 has a G of 11.96, and the limit for two bins is sigmas² + 1.39.
  (sigmas, pools) = each((0.0, 2), (3.2, 2), (3.3, 1), (F64.max_value(), 1))
  expect sent(Detector(2, 1, 1), [100, 155], 40, sigmas: sigmas).pools.size == pools
}

test "a lower sigmas keeps what the default pools" {
  detector = Detector(2, 1, 1)
  expect sent(detector, [100, 145], 40, sigmas: 2.0).pools.size == 2
  expect sent(detector, [100, 145], 40).pools.size == 1
}

test "a refused sweep leaves the buffer alone" {
  var craft = Encoder(Detector(2, 1, 1), 40), packet = [u8(9); 41]
  expect craft.encode([1, 2, 3], edit packet[..40]) fails :wrong_number_of_counts
  expect craft.encode([1, 2], edit packet[..32]) fails :allowance_too_small
  expect craft.encode([1, 2], edit packet) fails :allowance_too_large
  expect packet.all(byte => byte == 9)
}

// Expects one pool to be the feature, and one other to have the rest.
fn expect_lifted(sweep: Sweep, feature: [Size], counted: Int, within: Int) {
  expect sweep.pools.size == 2 and sweep.pools.any(pool => pool.bins == feature)
  expect (feature.sum(bin => sweep.counts[bin]) - counted).abs() <= within
  expect sweep.counts.sum() == sweep.total
}

fn is_in_beam(energy: Int, azimuth: Int, elevation: Int) -> Bool {
  15 <= energy <= 17 and 7 <= azimuth <= 9 and 3 <= elevation <= 5
}

test "a beam arrives, with or without a stray count elsewhere" {
  (stray, total) = each((u32(10), 41_150), (u32(22), 41_162))
  detector = Detector(32, 16, 8)
  var counts = by_place(detector, (e, a, l) => if is_in_beam(e, a, l) { u32(17) } else { 10 })
  counts[detector.bin(16, 8, 4)] = 18
  counts[detector.bin(3, 2, 1)] = stray
  sweep = sent(detector, counts, 512)
  expect sweep.total == total
  expect_lifted(sweep, bins_where(detector, is_in_beam), 460, within: 21)
}

test "a line at one energy arrives, even in the smallest packet" {
  detector = Detector(32, 16, 8)
  counts = by_place(detector, (e, _, _) => if e == 16 { u32(17) } else { 10 })
  sweep = sent(detector, counts, each(512, min_allowance))
  expect sweep.total == 41_856
  expect_lifted(sweep, bins_where(detector, (e, _, _) => e == 16), 2176, within: 46)
}

test "a dark azimuth arrives" {
  detector = Detector(32, 16, 8)
  counts = by_place(detector, (_, a, _) => if a == 8 { u32(8) } else { 10 })
  sweep = sent(detector, counts, 512)
  expect sweep.total == 40_448
  expect_lifted(sweep, bins_where(detector, (_, a, _) => a == 8), 2048, within: 45)
}

test "a ring at one energy and one elevation arrives" {
  detector = Detector(32, 16, 8)
  counts = by_place(detector, (e, _, l) => if e == 16 and l == 4 { u32(22) } else { 10 })
  sweep = sent(detector, counts, 512)
  expect sweep.total == 41_152
  expect_lifted(sweep, bins_where(detector, (e, _, l) => e == 16 and l == 4), 352, within: 18)
}

test "a line arrives across a dead azimuth" {
  detector = with_live(Detector(32, 16, 8), (_, a, _) => a != 11)
  counts =
    by_place(detector, (e, a, _) => if a == 11 { u32(500) } else if e == 16 { 17 } else { 10 })
  sweep = sent(detector, counts, 512)
  expect sweep.total == 39_240 and sweep.dead_total == 128_000
  expect_lifted(sweep, bins_where(detector, (e, a, _) => e == 16 and a != 11), 2040, within: 45)
  expect bins_where(detector, (_, a, _) => a == 11).all(bin => sweep.counts[bin] == 0)
}

// Its packet is full at any allowance up to 512 bytes.
fn rough_sky() -> List<u32> {
  by_place(Detector(32, 16, 8), (e, a, l) => u32((e * 7 + a * 3 + l) % 23).pow(3))
}

test "an encoder keeps nothing from a sweep of a real size" {
  detector = Detector(32, 16, 8, [40])
  beam = by_place(detector, (e, a, l) => if is_in_beam(e, a, l) { u32(17) } else { 10 })
  var craft = Encoder(detector, 512), packet = [u8(0); 512]
  for counts in [rough_sky(), beam, rough_sky()] {
    size = craft.encode(counts, edit packet)
    expect packet[..size] == packet_for(detector, counts, 512)
  }
}

test "a dead bin's reading takes a few bytes of the packet, and changes nothing else" {
  detector = Detector(32, 16, 8, [40])
  var counts = rough_sky()
  counts[40] = 0
  silent = sent(detector, counts, 100)

  // A total of 0 takes 6 bits, and this one takes 54.
  counts[40] = 1 << 29
  expect sent(detector, counts, 106) == Sweep { ..silent, dead_total: 1 << 29 }
}

test "a full packet is refused if it's cut short, padded, or has a burst of wrong bits" {
  detector = Detector(32, 16, 8)
  packet = packet_for(detector, rough_sky(), 512)
  expect packet.size > 500 and decode(detector, concat([packet, [u8(0)]])) fails :bad_checksum
  for size in 0..packet.size { expect decode(detector, packet[..size]) fails :bad_checksum }

  burst = each(1, 2, 9, 32)
  for start in 0..=8 * packet.size - burst {
    var damaged = copy packet
    for bit in start..start + burst { damaged[bit / 8] ^= u8(128) >> (bit % 8) }
    expect decode(detector, damaged) fails :bad_checksum
  }
}

test "a line within noise stays pooled" {
  detector = Detector(32, 16, 8)
  counts = by_place(detector, (e, _, _) => if e == 16 { u32(101) } else { 100 })
  sweep = sent(detector, counts, 512)
  expect sweep.total == 409_728 and sweep.pools.size == 1
}

test "a packet with a watched bin, worked by hand" {
  detector = Detector(3, 1, 2)
  packet = packet_for(detector, [2, 2, 2, 2, 2, 3], 40, watched: [5])

  // The totals are 13 and 0. A window at energy 2 and elevation 1 has 3 counts, and leaves 10.
  expect packet == packet_from_bits(detector, "101101 100000  1 11 00 10 0 1  0 100011  0 101010")
}
