// Only decodes, and has a claim of its own that rests on the package's.

import flyby { BadPacket, Detector }

fn unaccounted(detector: Detector, packet: [u8], number: Int?) -> Int fails BadPacket {
  claim if succeeds { result == 0 }

  sweep = flyby.decode(detector, packet, number)
  sweep.total - sweep.counts.sum()
}

fn main() {
  detector = Detector(2, 1, 1, dead: [0])
  Console.print("{unaccounted(detector, [0x86, 0x14, 0x20, 0xc1, 0x07, 0x34, 0x94], 1)}")
}
