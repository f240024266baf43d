// The tests of each rule are in tests/. This one is here because Stet tries the claims of `decode`
// only on the calls that its own module's tests make.

import random
import /demo/sky { observe }
import /tests/helpers/boxes { faint_boxes }
import /tests/helpers/detectors { real_size_detector, small_detector }
import /tests/helpers/packets { packet_for }
import /tests/helpers/tables { drawn_table, with_table }

test "the claims of decode hold for a whole packet, and for one that's cut short" (
  seed: u32,
  number: Int?,
) {
  var rng = random.new(seed)
  var detector = small_detector([8, 6, 6], edit rng)
  if rng.chance(0.1) { detector = real_size_detector(edit rng) }
  if rng.chance(0.5) {
    detector = with_table(detector, drawn_table(detector, edit rng))
  }

  packet = packet_for(detector, observe(faint_boxes(detector, 4, edit rng), edit rng))
  expect decode(detector, packet, number) succeeds
  expect decode(detector, packet[..rng.below(packet.size)], number) fails :bad_checksum
}
