import ./coder/helpers { packet_of }

fn encoded(detector: Detector, counts: [u32], allowance: Size) -> List<u8> {
  var craft = Encoder(detector, allowance), packet = List.filled(allowance, u8(255))
  packet.truncate(craft.encode(counts, edit packet))
  packet
}

test "a packet, worked by hand" {
  detector = Detector(3, 1, 2, [2, 3])
  packet = encoded(detector, [2, 0, 3, 0, 9, 11], 40)

  // The totals are 22 and 3, and a cut at energy 1 leaves 2 counts, and 20, which is level 17.
  expect packet == packet_of(detector, "110110 100011  1 00 0  0 100010  0 110001")
  expect decode(detector, packet).counts == [1, 1, 0, 0, 10, 10]
}

test "an empty sweep comes back empty" {
  detector = Detector(4, 4, 4)
  sweep = decode(detector, encoded(detector, [0; 64], 100))
  expect sweep.total == 0 and sweep.counts == List.filled(64, 0) and sweep.pools.size == 1
}

test "the largest sweep fits in the smallest allowance" {
  dead = List.filled_by(each(0, 1, 32_767, 32_768, 65_535), bin => bin)
  detector = Detector(64, 64, 16, dead)
  sweep = decode(detector, encoded(detector, List.filled(65_536, u32.max_value()), min_allowance))
  expect sweep.total == (65_536 - dead.size) * 0xffff_ffff
  expect sweep.dead_total == dead.size * 0xffff_ffff
  expect sweep.counts[dead.size..].all(count => count == 0xffff_ffff)
}

test "an encoder keeps nothing from one sweep to the next" (first: [u32; 12], second: [u32; 12]) {
  detector = Detector(3, 2, 2, [7])
  var craft = Encoder(detector, 100), packet = [u8(0); 100]
  _ = craft.encode(first, edit packet)
  size = craft.encode(second, edit packet[..40])
  expect packet[..size] == encoded(detector, second, 40)
}

test "bad settings are refused" {
  detector = Detector(2, 1, 1)
  expect Encoder(detector, each(Int.min_value(), 0, 32)) fails :allowance_too_small
  expect Encoder(detector, 40, each(-1.0, F64.nan(), F64.infinity())) fails :bad_sigmas
  expect Encoder(detector, Int.max_value()) succeeds
}

test "a refused sweep leaves the buffer alone" {
  var craft = Encoder(Detector(2, 1, 1), 40), packet = [u8(9); 41]
  expect craft.encode([1, 2, 3], edit packet[..40]) fails :wrong_number_of_counts
  expect craft.encode([1, 2], edit packet[..32]) fails :allowance_too_small
  expect craft.encode([1, 2], edit packet) fails :allowance_too_large
  expect packet.all(byte => byte == 9)
}
