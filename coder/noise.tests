fn score(part_bins: BinCount, part_count: Count, bins: BinCount, count: Count) -> Text {
  significance(Sample { exposure: part_bins, count: part_count }, Sample { exposure: bins, count })
    .to_fixed(2)
}

test score {
  1, 50, 2, 100      => "0.00"
  1, 0, 2, 0         => "0.00"
  // These are 3 standard deviations either side of 5,000.
  1, 5150, 2, 10_000 => "9.00"
  1, 4850, 2, 10_000 => "9.00"
  // A single count is no surprise, though it's 32 standard deviations above what its bin expects.
  1, 1, 1024, 1      => "13.86"
  1, 3, 1024, 3      => "41.59"
}

test "one stray count is noise, in a pool of any size" (bins: BinCount) {
  if bins < 2 { return }
  stray = significance(Sample { exposure: 1, count: 1 }, Sample { exposure: bins, count: 1 })
  expect stray < noise_limit(bins, 0, 1.0)
}

fn expect_quick_test_is_safe(part: Sample, rest: Sample) {
  if part.exposure == 0 or rest.exposure == 0 { return }
  pool = Sample {
    exposure: part.exposure + rest.exposure,
    count: Count.of(part.count + rest.count) else return,
  }

  just_below = significance(part, pool) * (1.0 - 1e-9) - 1e-14 * F64(pool.count)
  expect just_below <= 0.0 or may_exceed(part, pool, just_below)
}

test "the quick test never rules out a split that would win" (part: Tally, rest: Tally) {
  expect_quick_test_is_safe(
    Sample { exposure: part.bins, count: part.count },
    Sample { exposure: rest.bins, count: rest.count },
  )
}

test "the quick test never rules out a split that would win, whatever the exposures" (
  exposures: [u32; 2],
  counts: [Count; 2],
) {
  expect_quick_test_is_safe(
    Sample { exposure: exposures[0], count: counts[0] },
    Sample { exposure: exposures[1], count: counts[1] },
  )
}
