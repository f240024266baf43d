// Makes up tables of exposures, for the benchmark and the tests.

import flyby { Detector }
import random { Rng }
import ./places { by_place }

// An instrument that sees less near its poles, and whose anodes differ.
pub fn uneven_anodes(layout: Detector) -> List<Int> {
  by_place(layout, (_, azimuth, elevation) => {
    [2, 6, 8, 10, 10, 8, 6, 2][8 * elevation / layout.elevations] * (7 + 3 * azimuth % 7)
  })
}

// A table that's scattered, goes by the axes, repeats along diagonals or is all but even. Its
// exposures may be close together, or span their whole range.
pub fn drawn_table(layout: Detector, edit rng: Rng) -> List<Int> {
  (kind, period, top) = (rng.below(6), rng.between(2, 5), (1 << rng.between(2, 8)) - 1)
  factors = List.filled_by(64, _ => rng.between(1, top))
  by_place(layout, (energy, azimuth, elevation) => {
    match kind {
      0 => rng.between(1, top * top)
      1 => if rng.chance(0.5) { 65_535 } else { 1 << rng.below(16) }
      2 => factors[azimuth % 64] * factors[63 - elevation % 64]
      3 => factors[energy % 64] * factors[63 - elevation % 64]
      4 => factors[(energy + azimuth + elevation) % period]
      else => if energy + azimuth + elevation == 0 { top - 1 } else { top }
    }
  })
}

pub fn with_table(layout: Detector, table: [Int]) -> Detector {
  dead = List.filled_by(layout.bins(), bin => bin).filter(bin => layout.is_dead[bin])
  Detector(layout.energies, layout.azimuths, layout.elevations, dead, table)
}

// Each bin's mean count, for a sky that would give these rates at the table's mean exposure.
pub fn seen_through(table: [Int], rates: [F64]) -> List<F64> {
  mean = F64(table.sum()) / F64(table.size)
  List.filled_by(rates.size, bin => rates[bin] * F64(table[bin]) / mean)
}
