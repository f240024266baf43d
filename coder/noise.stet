// Tells a real difference between bins from counting noise.
//
// Only the encoder uses this, so a ground computer whose floats differ decodes the same counts.

import ./detector { max_bins }
import ./scale { Count }

pub type BinCount = Int where 0 <= it <= max_bins

// Some live bins, and the sum of their counts.
pub data Tally { bins: BinCount = 0, count: Count = 0 }

pub fn Tally.add(edit self, other: Tally) {
  @bins += other.bins
  @count += other.count
}

pub fn Tally.without(self, part: Tally) -> Tally {
  Tally { bins: @bins - part.bins, count: @count - part.count }
}

// What some live bins counted, and their exposure as the sum of their ratios. If the detector has
// none, that's their number.
pub data Sample { exposure: Count, count: Count }

// Measures how far a part of a pool is from its fair share of the counts, by the likelihood ratio
// (the G statistic). It's about the square of that distance in standard deviations, but stays
// meaningful for bins that expect less than one count.
pub fn significance(part: Sample, pool: Sample) -> F64 {
  require 0 < part.exposure < pool.exposure

  rate = F64(pool.count) / F64(pool.exposure)
  rest = Sample { exposure: pool.exposure - part.exposure, count: pool.count - part.count }
  2.0 * (log_ratio(part, rate) + log_ratio(rest, rate))
}

fn log_ratio(part: Sample, rate: F64) -> F64 {
  if part.count == 0 { return 0.0 }
  F64(part.count) * (F64(part.count) / (rate * F64(part.exposure))).ln()
}

// A quick test that rules out most splits without taking a logarithm. Apart from rounding, it's
// false only if the significance is at most `limit`.
//
// A side that expects e counts and has n adds at most (n - e)² / min(e, (n + e) / 2) to it.
pub inline fn may_exceed(part: Sample, pool: Sample, limit: F64) -> Bool {
  expected = F64(pool.count) * F64(part.exposure) / F64(pool.exposure)
  excess = F64(part.count) - expected
  part_scale = expected + 0.5 * min(excess, 0.0)
  rest_scale = F64(pool.count) - expected - 0.5 * max(excess, 0.0)
  excess * excess * (part_scale + rest_scale) > limit * part_scale * rest_scale
}

// The significance that a split of a pool has to exceed. The best of n tries reaches about 2 ln n
// by chance alone, so without that term every large pool would seem to hide a beam.
//
// Windows are centered on the dead bins that the pool spans too, so those are tries as well.
pub fn noise_limit(bins: BinCount, dead_bins: Size, sigmas: F64) -> F64 {
  sigmas * sigmas + 2.0 * F64(bins + dead_bins).ln()
}
