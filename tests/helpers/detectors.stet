// Makes up detectors that have dead bins.

import flyby { Detector }
import random { Rng }
import ./places { bins_where }

// Only the bins whose energy, azimuth and elevation pass the test are live.
pub fn with_live(layout: Detector, is_live: fn(Int, Int, Int) -> Bool) -> Detector {
  dead = bins_where(layout, (e, a, l) => not is_live(e, a, l)).map(bin => Int(bin))
  Detector(layout.energies, layout.azimuths, layout.elevations, dead)
}

// A detector of up to this many energies, azimuths and elevations, with any of its bins dead but
// for `least_live` of them.
pub fn small_detector(most: [Int; 3], edit rng: Rng, least_live: Int = 1) -> Detector {
  (energies, azimuths) = (rng.between(least_live, most[0]), rng.between(1, most[1]))
  elevations = rng.between(1, most[2])
  bins = energies * azimuths * elevations
  dead = List.filled_by(rng.below(bins - least_live + 1), _ => rng.below(bins))
  Detector(energies, azimuths, elevations, dead)
}

// 32 × 16 × 8 bins. Half of the time, about a tenth of them are dead.
pub fn real_size_detector(edit rng: Rng) -> Detector {
  Detector(32, 16, 8, List.filled_by(rng.below(2) * 400, _ => rng.below(4096)))
}
