// Measures how seldom pure noise is split when the dead bins lie in a pattern.

import flyby { Detector }
import random
import /demo/tables { with_live }
import ./noise { check }

fn main() {
  var rng = random.new(1)
  for (layout, means, sweeps) in [
    (Detector(32, 16, 8), [4.0, 4.37], 2000),
    (Detector(64, 64, 16), [4.86, 5.24], 1000),
  ] {
    detector = with_live(layout, (e, a, l) => (e + a + l) % 3 == 0)
    for mean in means {
      check(detector, List.filled(layout.bins(), mean), sweeps, edit rng)
    }
  }
}
