// Sends pure noise through the built package at a real detector's size, often enough to measure how
// seldom it's split. The worst means are those at which one, two or three empty bins are just over
// the noise limit.

import flyby { Detector, Encoder }
import random
import /demo/sky

const sweeps = 2000

fn main() {
  var rng = random.new(1), packet = [u8(0); 512]
  for dead in [0, 400] {
    detector = Detector(32, 16, 8, List.filled_by(dead, _ => rng.below(4096)))
    var encoder = Encoder(detector, packet.size)
    for mean in [0.02, 1.0, 4.3, 6.5, 13.0, 1e6] {
      rates = List.filled(detector.bins(), mean)
      var whole_sweeps = 0
      for _ in 0..sweeps {
        size = encoder.encode(sky.observe(rates, edit rng), edit packet)
        if flyby.decode(detector, packet[..size]).pools.size == 1 { whole_sweeps += 1 }
      }

      if 100 * whole_sweeps < 95 * sweeps {
        panic("noise of mean {mean} stayed in one pool in only {whole_sweeps} sweeps of {sweeps}")
      }
    }
  }
}
