// A sum of numbered sweeps mustn't show a line or a box that wasn't counted.

import flyby { Detector, Encoder }
import ./lines { Sum, line_from }

fn packet_for(detector: Detector, counts: [u32]) -> List<u8> {
  var encoder = Encoder(detector, 256), packet = List.filled(256, u8(0))
  packet.truncate(encoder.encode(counts, edit packet))
  packet
}

test "the same faint packet doesn't add up to a diagonal streak" {
  set_time_limit(120s)
  (detector, table) = (Detector(32, 16, 8), List.filled(4096, 1))
  packet = packet_for(detector, List.filled_by(4096, bin => u32(bin % 9 == 0)))
  sweep = flyby.decode(detector, packet)
  expect packet.size == 8 and sweep.total == 456 and sweep.pools.size == 1

  var sum = Sum(detector)
  for number in 1000..2000 { sum.add(flyby.decode(detector, packet, number), table) }
  line = line_from(detector, detector.bin(13, 0, 0), [1, 2, 1])
  expect line.size == 8 and sum.share(line).to_fixed(1) == "890.6"
  expect 772 <= line.sum(bin => sum.counts[bin]) <= 1010
}
