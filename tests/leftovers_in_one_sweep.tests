// The ground chooses which of a pool's bins get its leftover counts. That choice mustn't show a
// scientist an energy, an angle or a box that wasn't counted.

import flyby { Detector, Pool, Sweep }
import random { Rng }
import /demo/sky { observe }
import ./helpers/detectors { with_live }
import ./helpers/leftovers { flat, high_sigmas, share_of }
import ./helpers/packets { sent }
import ./helpers/places { extents, live_bins, place_of }
import ./helpers/tables { drawn_table, with_table }

// If they did, an angle would flicker from sweep to sweep by as many counts as there are pools.
test "the pools of a numbered sweep don't all favor the same angle" (number: Int) {
  set_time_limit(120s)

  // Each energy is a pool of two bins, and about half of them have a count left over. The
  // table differs only at the first energy, which counts nothing.
  table = List.filled_by(800, bin => if bin < 2 { 2 } else { 1 })
  detector = each(Detector(400, 2, 1), Detector(400, 2, 1, exposures: table))
  counts = List.filled_by(800, bin => u32(25 * (bin / 2).pow(2)))
  sweep = sent(detector, counts, 4096, number: number)
  leans = sweep.counts.chunks(2).map(pair => pair[0] - pair[1]).filter(lean => lean != 0)
  expect sweep.pools.size == 400 and leans.size >= 150
  expect leans.sum().abs() <= 6 * leans.size.isqrt()
}

test "a flat sky arrives without a bright or a dark azimuth, though some bins are dead" {
  detector = Detector(64, 64, 16, List.filled_by(74, bin => bin))
  var rng = random.new(1)
  counts = observe(List.filled(65_536, each(0.05, 0.2)), edit rng)
  sweep = sent(detector, counts, 64, sigmas: high_sigmas)
  var sums = [0; 64]
  for bin, count in sweep.counts { sums[place_of(detector, bin)[1]] += count }
  fair = sweep.total / 64
  for sum in sums { expect (sum - fair).abs() <= fair.isqrt() }
}

// Dead bins and lifted windows leave a pool of any size, with gaps in any of these patterns. Also
// returns whether the dead bins make a regular lattice, which a single dead azimuth doesn't.
fn gappy_detector(edit rng: Rng) -> (Detector, Bool) {
  (energies, azimuths) = (rng.between(2, 64), side(64, edit rng))
  elevations = side(16, edit rng)
  layout = Detector(energies, azimuths, elevations)
  (kind, end, period) = (rng.below(4), rng.below(layout.bins() / 2), rng.between(2, 5))
  dead = List.filled_by(layout.bins(), bin => bin).filter(bin => {
    [energy, azimuth, elevation] = place_of(layout, bin)
    match kind {
      0 => bin < end
      1 => azimuth % period == 1
      2 => (energy + azimuth + elevation) % period == 1
      else => bin > 0 and rng.chance(0.05)
    }
  })

  (Detector(energies, azimuths, elevations, dead), kind == 2 or kind == 1 and azimuths > period + 1)
}

// An instrument's sides are often powers of two.
fn side(most: Int, edit rng: Rng) -> Int {
  if rng.chance(0.5) { most >> rng.below(5) } else { rng.between(1, most) }
}

// Expects each energy, azimuth and elevation to have its share of the pool's count, within noise.
fn expect_fair_shares(detector: Detector, sweep: Sweep, pool: Pool, sigmas: F64) {
  for axis, extent in extents(detector) {
    var sums = List.filled(extent, 0), sizes = List.filled(extent, 0)
    for bin in pool.bins {
      at = place_of(detector, bin)[axis]
      sums[at] += sweep.counts[bin]
      sizes[at] += 1
    }

    for at, sum in sums {
      fair = F64(pool.count) * F64(sizes[at]) / F64(pool.bins.size)
      expect (F64(sum) - fair).abs() <= 3.0 + sigmas * fair.sqrt()
    }
  }
}

fn expect_flat(detector: Detector, sweep: Sweep) {
  for pool in sweep.pools { expect_fair_shares(detector, sweep, pool, 1.5) }

  // Nor has it gained a box that stands out, or the encoder would now find more to split.
  expect sent(detector, sweep.counts.map(count => u32(count)), 64).pools.size == sweep.pools.size
}

fn expect_drawn_pool_arrives_flat(seed: u32, number: Int?) {
  var rng = random.new(seed)
  (detector, is_lattice) = gappy_detector(edit rng)
  bins = live_bins(detector)
  var counts = flat(detector, bins, rng.below(2 * bins.size) >> rng.below(7))
  if rng.chance(0.5) { counts[bins[rng.below(bins.size)]] = 1_000_000 }
  sweep = sent(detector, counts, 64, sigmas: high_sigmas, number: number)
  if is_lattice {
    // A lattice can beat against the decoder's pattern, and leave the ripple that README.md allows.
    for pool in sweep.pools { expect_fair_shares(detector, sweep, pool, 3.0) }
  } else {
    expect_flat(detector, sweep)
  }
}

test "a pool arrives flat, whatever its shape and its count" (seed: u32) {
  set_time_limit(120s)
  expect_drawn_pool_arrives_flat(seed, none)
}

test "a pool arrives flat, whatever the sweep's number" (seed: u32, number: Int) {
  set_time_limit(120s)
  expect_drawn_pool_arrives_flat(seed, number)
}

test "a pool arrives flat but for a ripple, on a checkerboard of dead bins" {
  expect_drawn_pool_arrives_flat(258_903, none)
}

test "a pool arrives flat though every third diagonal is dead" {
  detector = with_live(Detector(9, 13, 7), (e, a, l) => (e + a + l) % 3 != 1)
  bins = live_bins(detector)
  for total in 0..bins.size {
    expect_flat(detector, sent(detector, flat(detector, bins, total), 64, sigmas: high_sigmas))
  }
}

// A lattice of dead bins gets no allowance here. Each direction is held to its share too.
fn expect_close_shares(detector: Detector, table: [Int], number: Int?, edit rng: Rng) {
  // Simple fractions of a count in each bin are the likeliest to keep in step with an axis.
  bins = live_bins(detector)
  total = if rng.chance(0.3) {
    bins.size * rng.between(1, 8) / rng.between(2, 16)
  } else {
    rng.below(2 * bins.size) >> rng.below(7)
  }

  sweep = sent(detector, flat(detector, bins, total), 64, sigmas: high_sigmas, number: number)
  [energies, azimuths, elevations] = extents(detector)
  for pool in sweep.pools {
    for kind, extent in [energies, azimuths, elevations, azimuths * elevations] {
      var sums = List.filled(extent, 0), exposures = List.filled(extent, 0)
      for bin in pool.bins {
        [energy, azimuth, elevation] = place_of(detector, bin)
        at = [energy, azimuth, elevation, azimuth * elevations + elevation][kind]
        sums[at] += sweep.counts[bin]
        exposures[at] += table[bin]
      }

      for at, sum in sums {
        fair = share_of(pool, exposures[at])
        expect (F64(sum) - fair).abs() <= min(3.0 + fair.sqrt(), 6.0)
      }
    }
  }
}

test "each energy and angle gets its share of a pool, whatever the table" (
  seed: u32,
  number: Int?,
) {
  set_time_limit(120s)
  var rng = random.new(seed)
  (layout, _) = gappy_detector(edit rng)
  table = drawn_table(layout, edit rng)
  detector = with_table(layout, table)
  if detector.ratios is none { return }
  expect_close_shares(detector, table, number, edit rng)
}

test "each energy and angle gets its share of a numbered pool, with no table" (
  seed: u32,
  number: Int,
) {
  set_time_limit(120s)
  var rng = random.new(seed)
  (detector, _) = gappy_detector(edit rng)
  expect_close_shares(detector, List.filled(detector.bins(), 1), number, edit rng)
}
