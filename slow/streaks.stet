// Adds up 1,000 numbered sweeps of a faint, even sky, 20 times over for each of four means. No
// direction of line may be further from its share than counting noise would put it.

import flyby { Detector, Encoder }
import random
import /tests/helpers/lines { Sum, lines_of_eight, scatter, steps }
import /demo/sky { observe }

fn main() {
  (detector, table) = (Detector(32, 16, 8), List.filled(4096, 1))
  var rng = random.new(1), encoder = Encoder(detector, 256), packet = [u8(0); 256]
  for mean in [0.1, 0.01, 0.25, 0.5] {
    rates = List.filled(4096, mean)
    var sums = List.filled(20, Sum(detector)), worst = 0.0
    for edit sum in sums {
      first = rng.below(1 << rng.below(60))
      for number in first..first + 1000 {
        size = encoder.encode(observe(rates, edit rng), edit packet)
        sum.add(flyby.decode(detector, packet[..size], number), table)
      }
    }

    for step in steps() {
      off = scatter(lines_of_eight(detector, step), sums)
      if off > 1.2 {
        panic("at a mean of {mean}, lines that step by {step} are off by {off}")
      }

      worst = max(worst, off)
    }

    Console.print("at a mean of {mean}, the worst direction is off by {worst.to_fixed(2)}")
  }
}
