// Every sweep fits in its packet, and its totals arrive exactly. coder/encoder.tests checks the
// same for each sweep that it generates.

import flyby { Detector, Sweep, min_allowance }
import ./helpers/packets { sent }
import ./helpers/skies { rough_sky }

test "an empty sweep comes back empty" {
  detector = Detector(4, 4, 4)
  sweep = sent(detector, [0; 64], 100)
  expect sweep.total == 0 and sweep.counts == List.filled(64, 0) and sweep.pools.size == 1
}

test "the largest sweep fits in the smallest allowance" {
  dead = List.filled_by(each(0, 1, 32_767, 32_768, 65_535), bin => bin)
  detector = Detector(64, 64, 16, dead)
  sweep = sent(detector, List.filled(65_536, u32.max_value()), min_allowance)
  expect sweep.total == (65_536 - dead.size) * 0xffff_ffff
  expect sweep.dead_total == dead.size * 0xffff_ffff
  expect sweep.counts[dead.size..].all(count => count == 0xffff_ffff)
}

test "a dead bin's reading takes a few bytes of the packet, and changes nothing else" {
  detector = Detector(32, 16, 8, [40])
  var counts = rough_sky()
  counts[40] = 0
  silent = sent(detector, counts, 100)

  // A total of 0 takes 6 bits, and this one takes 54.
  counts[40] = 1 << 29
  expect sent(detector, counts, 106) == Sweep { ..silent, dead_total: 1 << 29 }
}
