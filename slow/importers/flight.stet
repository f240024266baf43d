// Only encodes, and has no table.

import flyby { Detector, Encoder }

fn main() {
  var encoder = Encoder(Detector(4, 1, 1), max_allowance: 256), packet = [u8(0); 256]
  size = encoder.encode([100, 200, 300, 400], edit packet)
  Console.print("{size} bytes")
}
