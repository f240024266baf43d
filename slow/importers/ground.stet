// Only decodes, and has no table.

import flyby { Detector }

fn main() {
  detector = Detector(2, 1, 1, dead: [0])
  sweep = flyby.decode(detector, [0x86, 0x14, 0x20, 0xc1, 0x07, 0x34, 0x94], number: 1)
  Console.print("total {sweep.total}, dead total {sweep.dead_total}")
}
