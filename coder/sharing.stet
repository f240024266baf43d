// Shares a pool's count among its bins, in proportion to their exposures.
//
// There are two methods, which round up different bins. `spread` has the bins take turns for the
// leftover counts, and serves only equal exposures with no number. Unequal bins can't take turns,
// since each is due a different fraction of a count. Nor can a numbered sweep's, since bins whose
// turns are close would rise and fall together in a sum. Those go to `apportion`, which is slower.

import ./apportion { apportion, is_near }
import ./detector { Detector, max_bins }
import ./scale { Count }
import ./spread { phase_for, spread }

// Returns what each bin gets, which is its share of the count, rounded down or up. The sweep's
// total and its number decide which.
pub fn share_count(
  detector: Detector,
  count: Count,
  bins: [Size],
  total: Count,
  number: Int?,
) -> List<Int> {
  spec exposure = bins.sum(bin => detector.exposure(bin))

  proved require 0 < bins.size <= max_bins and every bin in bins { detector.is_live(bin) }
  claim never panics
  claim result.size == bins.size and result.sum() == count
  claim every at, part in result {
    0 <= part <= count and is_near(part, count, detector.exposure(bins[at]), exposure)
  }

  parts: List<Int> = if bins.size == 1 {
    [count]  // Either method would give this, but slowly, and a sweep can have many such pools.
  } else if detector.ratios is none and number is none {
    spread(detector, count, bins, phase_for(count, bins.size, total))
  } else {
    apportion(detector, detector.ratios_of(bins), count, bins, total, number)
  }

  // Both methods go by the ratios, which are the exposures in another unit.
  spec ratios = detector.ratios_of(bins)
  prove every at, part in parts { is_near(part, count, detector.exposure(bins[at]), exposure) } by {
    near_at_any_unit(part, count, ratios[at], ratios.sum(), detector.unit)
  }

  parts
}

proof fn near_at_any_unit(part: Int, count: Int, ratio: Int, whole: Int, unit: Int) {
  require unit > 0, is_near(part, count, ratio, whole)
  claim is_near(part, count, unit * ratio, unit * whole)
}
