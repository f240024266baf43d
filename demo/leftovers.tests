// The ground chooses which of a pool's bins get its leftover counts. That choice mustn't show a
// scientist something that wasn't counted.

import flyby { Detector, Encoder, Pool, Sweep }
import random { Rng }
import ./sky { observe }
import /tests/helpers/tables { drawn_table, with_table }
import /tests/helpers/packets { packet_for, sent }
import /tests/helpers/places { extents, live_bins, place_of }
import /tests/helpers/detectors { small_detector, with_live }
import /tests/helpers/numbers { steady_step }

// At this `sigmas`, only a very bright beam is split off.
const high_sigmas = 100.0

// A sweep with `total` counts in these bins, as evenly as can be.
fn flat(detector: Detector, bins: [Size], total: Int) -> List<u32> {
  var counts = List.filled(detector.bins(), u32(0))
  for at, bin in bins { counts[bin] = u32((total + at) / bins.size) }
  counts
}

test "a pool with all the counts favors no bin, over any run of totals" (seed: u32) {
  var rng = random.new(seed)
  detector = small_detector([6, 4, 3], edit rng, least_live: 2)
  (bins, first) = (live_bins(detector), rng.below(1 << rng.below(32)))
  var sums = List.filled(bins.size, 0)
  for total in first..first + 40 {
    sweep = sent(detector, flat(detector, bins, total), 64, sigmas: high_sigmas)
    for at, bin in bins { sums[at] += sweep.counts[bin] }
    expect sums.all(sum => (sum - sums[0]).abs() <= 1)
  }
}

// Sweeps share a number when a frame's count wraps around.
test "nor does it by more than counting noise, if the sweeps share a number" (seed: u32) {
  set_time_limit(120s)
  var rng = random.new(seed)
  detector = small_detector([6, 4, 3], edit rng, least_live: 2)
  (bins, first) = (live_bins(detector), rng.below(1 << rng.below(32)))
  var leftovers = List.filled(bins.size, 0)
  for total in first..first + 400 {
    sweep = sent(detector, flat(detector, bins, total), 64, sigmas: high_sigmas, number: Int(seed))
    for at, bin in bins { leftovers[at] += sweep.counts[bin] - total / bins.size }
  }

  fair = leftovers.sum() / bins.size
  expect leftovers.all(sum => (sum - fair).abs() <= 4 * fair.isqrt())
}

test "a pool whose count stays the same favors no bin, as a beam beside it brightens" (seed: u32) {
  var rng = random.new(seed)
  detector = small_detector([6, 4, 3], edit rng, least_live: 2)
  var bins = live_bins(detector)
  beam = bins.remove(rng.below(bins.size))
  var counts = flat(detector, bins, rng.below(16)), sums = List.filled(bins.size, 0)
  counts[beam] = u32(rng.between(100_000, 1 << 31))
  for _ in bins {
    counts[beam] += 1
    sweep = sent(detector, counts, 64, sigmas: high_sigmas)
    for at, bin in bins { sums[at] += sweep.counts[bin] }
  }

  expect sums.all(sum => sum == sums[0])
}

fn share_of(pool: Pool, exposure: Int) -> F64 {
  F64(pool.count) * F64(exposure) / F64(pool.exposure)
}

// The worst case is a packet that never changes, since only the number can then move its counts.
fn expect_numbers_favor_no_bin(detector: Detector, table: [Int], edit rng: Rng) {
  var bins = live_bins(detector)
  stuck = if rng.chance(0.5) { bins.remove(rng.below(bins.size)) } else { none }
  var counts = flat(detector, bins, rng.below(4 * bins.size) >> rng.below(5))
  if stuck is some(bin) { counts[bin] = 65_535 }
  packet = packet_for(detector, counts, 64)

  (first, step) = (Int.wrap(rng.next()) >> rng.between(1, 63), steady_step(bins.size, edit rng))
  var sums = List.filled(detector.bins(), 0)
  for at in 0..1000 {
    for bin, count in flyby.decode(detector, packet, first + at * step).counts {
      sums[bin] += count
    }
  }

  // Counting noise would exceed this limit in under one bin in ten million.
  for pool in flyby.decode(detector, packet).pools {
    for bin in pool.bins {
      share = share_of(pool, table[bin])
      leftovers = 1000.0 * (share - share.floor())
      expect (F64(sums[bin]) - 1000.0 * share).abs() <= 3.0 + 6.0 * leftovers.sqrt()
    }
  }
}

test "numbered sweeps favor no bin, whatever their start and their step" (seed: u32) {
  set_time_limit(120s)
  var rng = random.new(seed)
  detector = small_detector([6, 4, 3], edit rng, least_live: 2)
  expect_numbers_favor_no_bin(detector, List.filled(detector.bins(), 1), edit rng)
}

test "numbered sweeps favor no bin over its share, whatever the table" (seed: u32) {
  set_time_limit(120s)
  var rng = random.new(seed)
  layout = small_detector([6, 4, 3], edit rng, least_live: 2)
  table = drawn_table(layout, edit rng)
  expect_numbers_favor_no_bin(with_table(layout, table), table, edit rng)
}

test "sweeps whose totals differ favor no bin over its share, without numbers or with the same one" {
  (table, number) = ([1, 2, 7], each(none, 5))
  detector = Detector(3, 1, 1, exposures: table)
  var sums = [0; 3]

  // The shares always end in 0.4, 0.8 and 0.8.
  for tens in 0..1000 {
    counts = [u32(tens), u32(2 * tens + 1), u32(7 * tens + 3)]
    sweep = sent(detector, counts, 64, sigmas: high_sigmas, number: number)
    for bin, count in sweep.counts { sums[bin] += count - tens * table[bin] }
  }

  for bin, fair in [400, 800, 2800] { expect (sums[bin] - fair).abs() <= 80 }
}

// If they did, an angle would flicker from sweep to sweep by as many counts as there are pools.
test "the pools of a numbered sweep don't all favor the same angle" (number: Int) {
  set_time_limit(120s)

  // Each energy is a pool of two bins, and about half of them have a count left over. The
  // table differs only at the first energy, which counts nothing.
  table = List.filled_by(800, bin => if bin < 2 { 2 } else { 1 })
  detector = each(Detector(400, 2, 1), Detector(400, 2, 1, exposures: table))
  counts = List.filled_by(800, bin => u32(25 * (bin / 2).pow(2)))
  sweep = sent(detector, counts, 4096, number: number)
  leans = sweep.counts.chunks(2).map(pair => pair[0] - pair[1]).filter(lean => lean != 0)
  expect sweep.pools.size == 400 and leans.size >= 150
  expect leans.sum().abs() <= 6 * leans.size.isqrt()
}

test "a flat sky arrives without a bright or a dark azimuth, though some bins are dead" {
  detector = Detector(64, 64, 16, List.filled_by(74, bin => bin))
  var rng = random.new(1)
  counts = observe(List.filled(65_536, each(0.05, 0.2)), edit rng)
  sweep = sent(detector, counts, 64, sigmas: high_sigmas)
  var sums = [0; 64]
  for bin, count in sweep.counts { sums[place_of(detector, bin)[1]] += count }
  fair = sweep.total / 64
  for sum in sums { expect (sum - fair).abs() <= fair.isqrt() }
}

// Dead bins and lifted windows leave a pool of any size, with gaps in any of these patterns. Also
// returns whether the dead bins make a regular lattice, which a single dead azimuth doesn't.
fn gappy_detector(edit rng: Rng) -> (Detector, Bool) {
  (energies, azimuths) = (rng.between(2, 64), side(64, edit rng))
  elevations = side(16, edit rng)
  layout = Detector(energies, azimuths, elevations)
  (kind, end, period) = (rng.below(4), rng.below(layout.bins() / 2), rng.between(2, 5))
  dead = List.filled_by(layout.bins(), bin => bin).filter(bin => {
    [energy, azimuth, elevation] = place_of(layout, bin)
    match kind {
      0 => bin < end
      1 => azimuth % period == 1
      2 => (energy + azimuth + elevation) % period == 1
      else => bin > 0 and rng.chance(0.05)
    }
  })

  (Detector(energies, azimuths, elevations, dead), kind == 2 or kind == 1 and azimuths > period + 1)
}

// An instrument's sides are often powers of two.
fn side(most: Int, edit rng: Rng) -> Int {
  if rng.chance(0.5) { most >> rng.below(5) } else { rng.between(1, most) }
}

// Expects each energy, azimuth and elevation to have its share of the pool's count, within noise.
fn expect_fair_shares(detector: Detector, sweep: Sweep, pool: Pool, sigmas: F64) {
  for axis, extent in extents(detector) {
    var sums = List.filled(extent, 0), sizes = List.filled(extent, 0)
    for bin in pool.bins {
      at = place_of(detector, bin)[axis]
      sums[at] += sweep.counts[bin]
      sizes[at] += 1
    }

    for at, sum in sums {
      fair = F64(pool.count) * F64(sizes[at]) / F64(pool.bins.size)
      expect (F64(sum) - fair).abs() <= 3.0 + sigmas * fair.sqrt()
    }
  }
}

fn expect_flat(detector: Detector, sweep: Sweep) {
  for pool in sweep.pools { expect_fair_shares(detector, sweep, pool, 1.5) }

  // Nor has it gained a box that stands out, or the encoder would now find more to split.
  expect sent(detector, sweep.counts.map(count => u32(count)), 64).pools.size == sweep.pools.size
}

fn expect_drawn_pool_arrives_flat(seed: u32, number: Int?) {
  var rng = random.new(seed)
  (detector, is_lattice) = gappy_detector(edit rng)
  bins = live_bins(detector)
  var counts = flat(detector, bins, rng.below(2 * bins.size) >> rng.below(7))
  if rng.chance(0.5) { counts[bins[rng.below(bins.size)]] = 1_000_000 }
  sweep = sent(detector, counts, 64, sigmas: high_sigmas, number: number)
  if is_lattice {
    // A lattice can beat against the decoder's pattern, and leave the ripple that NOTES.md allows.
    for pool in sweep.pools { expect_fair_shares(detector, sweep, pool, 3.0) }
  } else {
    expect_flat(detector, sweep)
  }
}

test "a pool arrives flat, whatever its shape and its count" (seed: u32) {
  set_time_limit(120s)
  expect_drawn_pool_arrives_flat(seed, none)
}

test "a pool arrives flat, whatever the sweep's number" (seed: u32, number: Int) {
  set_time_limit(120s)
  expect_drawn_pool_arrives_flat(seed, number)
}

test "a pool arrives flat but for a ripple, on a checkerboard of dead bins" {
  expect_drawn_pool_arrives_flat(258_903, none)
}

test "a pool arrives flat though every third diagonal is dead" {
  detector = with_live(Detector(9, 13, 7), (e, a, l) => (e + a + l) % 3 != 1)
  bins = live_bins(detector)
  for total in 0..bins.size {
    expect_flat(detector, sent(detector, flat(detector, bins, total), 64, sigmas: high_sigmas))
  }
}

// A lattice of dead bins gets no allowance here. Each direction is held to its share too.
fn expect_close_shares(detector: Detector, table: [Int], number: Int?, edit rng: Rng) {
  // Simple fractions of a count in each bin are the likeliest to keep in step with an axis.
  bins = live_bins(detector)
  total = if rng.chance(0.3) {
    bins.size * rng.between(1, 8) / rng.between(2, 16)
  } else {
    rng.below(2 * bins.size) >> rng.below(7)
  }

  sweep = sent(detector, flat(detector, bins, total), 64, sigmas: high_sigmas, number: number)
  [energies, azimuths, elevations] = extents(detector)
  for pool in sweep.pools {
    for kind, extent in [energies, azimuths, elevations, azimuths * elevations] {
      var sums = List.filled(extent, 0), exposures = List.filled(extent, 0)
      for bin in pool.bins {
        [energy, azimuth, elevation] = place_of(detector, bin)
        at = [energy, azimuth, elevation, azimuth * elevations + elevation][kind]
        sums[at] += sweep.counts[bin]
        exposures[at] += table[bin]
      }

      for at, sum in sums {
        fair = share_of(pool, exposures[at])
        expect (F64(sum) - fair).abs() <= min(3.0 + fair.sqrt(), 6.0)
      }
    }
  }
}

test "each energy and angle gets its share of a pool, whatever the table" (
  seed: u32,
  number: Int?,
) {
  set_time_limit(120s)
  var rng = random.new(seed)
  (layout, _) = gappy_detector(edit rng)
  table = drawn_table(layout, edit rng)
  detector = with_table(layout, table)
  if detector.ratios is none { return }
  expect_close_shares(detector, table, number, edit rng)
}

test "each energy and angle gets its share of a numbered pool, with no table" (
  seed: u32,
  number: Int,
) {
  set_time_limit(120s)
  var rng = random.new(seed)
  (detector, _) = gappy_detector(edit rng)
  expect_close_shares(detector, List.filled(detector.bins(), 1), number, edit rng)
}
