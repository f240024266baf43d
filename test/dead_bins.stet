// Measures how seldom pure noise is split when the dead bins lie in a pattern, or most are dead.

import flyby { Detector }
import random { Rng }
import /tests/helpers/detectors { with_live }
import /tests/helpers/pure_noise { check_stays_pooled }

fn main() {
  var rng = random.new(1)
  for _ in 0..4 {
    for detector in drawn_detectors(edit rng) { check_worst_means(detector, edit rng) }
  }

  check_every_third_live(Detector(32, 16, 8), [4.0, 4.37], 2000, edit rng)
  check_every_third_live(Detector(64, 64, 16), [4.86, 5.24], 1000, edit rng)
}

// Their live bins lie in a lattice, in a tile that repeats, and at scattered places.
fn drawn_detectors(edit rng: Rng) -> [Detector; 3] {
  (layout, share) = (Detector(32, 16, 8), 0.05 + 0.5 * rng.float())
  (by_azimuth, by_elevation, period) = (rng.between(1, 2), rng.between(1, 2), rng.between(2, 5))
  tile = List.filled_by(27, at => at == 0 or rng.chance(share))
  [
    with_live(layout, (e, a, l) => (e + by_azimuth * a + by_elevation * l) % period == 0),
    with_live(layout, (e, a, l) => tile[e % 3 * 9 + a % 3 * 3 + l % 3]),
    with_live(layout, (_, _, _) => rng.chance(share)),
  ]
}

// Those are the means at which two or three empty bins just pass a limit for the live bins, or one
// for all of them.
fn check_worst_means(detector: Detector, edit rng: Rng) {
  for bins in [detector.is_dead.count(is_dead => not is_dead), detector.bins()] {
    for empty in [2.0, 3.0] {
      mean = (9.1 + 2.0 * F64(bins).ln()) / (2.0 * empty)
      check_stays_pooled(detector, List.filled(detector.bins(), mean), 1000, edit rng)
    }
  }
}

fn check_every_third_live(layout: Detector, means: [F64], sweeps: Int, edit rng: Rng) {
  detector = with_live(layout, (e, a, l) => (e + a + l) % 3 == 0)
  for mean in means {
    check_stays_pooled(detector, List.filled(layout.bins(), mean), sweeps, edit rng)
  }
}
