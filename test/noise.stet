// Sends pure noise through the built package at a real detector's size, often enough to measure how
// seldom it's split. The worst means are those at which one, two or three empty bins are just over
// the noise limit. Then does the same for an even sky that's seen through tables of exposures, and
// for the bins that are left when some are watched.

import flyby { Detector }
import random
import /tests/helpers/tables { drawn_table, seen_through, uneven_anodes, with_table }
import /tests/helpers/pure_noise { check_stays_pooled }

fn main() {
  var rng = random.new(1)
  for dead in [0, 400] {
    detector = Detector(32, 16, 8, List.filled_by(dead, _ => rng.below(4096)))
    for mean in [0.02, 1.0, 4.3, 6.5, 13.0, 1e6] {
      check_stays_pooled(detector, List.filled(detector.bins(), mean), 2000, edit rng)
    }
  }

  layout = Detector(32, 16, 8)
  anodes = uneven_anodes(layout)
  for rate in [0.025, 0.25, 5.0] {
    check_stays_pooled(
      with_table(layout, anodes),
      anodes.map(exposure => rate * F64(exposure)),
      1000,
      edit rng,
    )
  }

  for mean in [0.02, 1.0, 4.3, 6.5, 13.0, 1e6] {
    for dead in [0, 400] {
      gappy = Detector(32, 16, 8, List.filled_by(dead, _ => rng.below(4096)))
      table = drawn_table(gappy, edit rng)
      check_stays_pooled(
        with_table(gappy, table),
        seen_through(table, List.filled(4096, mean)),
        1000,
        edit rng,
      )
    }
  }

  // The watched bins are bright, which mustn't make the others seem to differ.
  for mean in [0.02, 1.0, 4.3, 6.5, 13.0, 1e6] {
    watched = List.filled_by(40, _ => rng.below(4096))
    rates = List.filled_by(4096, bin => if watched.has(bin) { 100.0 * mean } else { mean })
    check_stays_pooled(layout, rates, 1000, edit rng, watched)
  }

  // The promise holds for up to a tenth of the bins.
  tenth = rng.sample(List.filled_by(4096, bin => bin), 409)
  check_stays_pooled(layout, List.filled(4096, 4.3), 2000, edit rng, tenth)
}
