// What the tests of leftover counts share.

import flyby { Detector, Pool }

// At this `sigmas`, only a very bright beam is split off.
pub const high_sigmas = 100.0

// A sweep with `total` counts in these bins, as evenly as can be.
pub fn flat(detector: Detector, bins: [Size], total: Int) -> List<u32> {
  var counts = List.filled(detector.bins(), u32(0))
  for at, bin in bins { counts[bin] = u32((total + at) / bins.size) }
  counts
}

pub fn share_of(pool: Pool, exposure: Int) -> F64 {
  F64(pool.count) * F64(exposure) / F64(pool.exposure)
}
