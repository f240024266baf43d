// Bins that differ only by noise stay pooled, and the dead bins that a pool spans count toward its
// limit. test/noise.stet and test/dead_bins.stet measure the same at a real detector's size.

import flyby { Detector, Sweep }
import random
import ./helpers/detectors { with_live }
import ./helpers/packets { sent }
import ./helpers/places { by_place }
import ./helpers/pure_noise { unsplit_sweeps }

test "a split is taken only if it stands out by more than sigmas" {
  // Cutting 100 from 155 has a G of 11.96, and the limit for two bins is sigmas² + 1.39.
  (sigmas, pools) = each((0.0, 2), (3.2, 2), (3.3, 1), (F64.max_value(), 1))
  expect sent(Detector(2, 1, 1), [100, 155], 40, sigmas: sigmas).pools.size == pools
}

test "a lower sigmas keeps what the default pools" {
  detector = Detector(2, 1, 1)
  expect sent(detector, [100, 145], 40, sigmas: 2.0).pools.size == 2
  expect sent(detector, [100, 145], 40).pools.size == 1
}

test "a line within noise stays pooled" {
  detector = Detector(32, 16, 8)
  counts = by_place(detector, (e, _, _) => if e == 16 { u32(101) } else { 100 })
  sweep = sent(detector, counts, 512)
  expect sweep.total == 409_728 and sweep.pools.size == 1
}

test "pure noise stays in one pool in at least 95 sweeps of 100, whatever the room" {
  detector = Detector(each(2, 16), 4, 4)
  rates = List.filled(detector.bins(), each(0.02, 1.0, 20.0, 1e6))
  var rng = random.new(1)
  expect unsplit_sweeps(detector, rates, 200, edit rng) >= 190
}

// Two bins of every three are dead. The others count the same, but for three that count nothing.
fn three_empty_bins(count: u32) -> Sweep {
  detector = with_live(Detector(32, 16, 8), (e, a, l) => (e + a + l) % 3 == 0)
  var counts = List.filled(4096, count)
  for (e, a) in [(19, 6), (20, 5), (21, 4)] { counts[detector.bin(e, a, 2)] = 0 }
  sent(detector, counts)
}

// The three bins' G is 23.97. The limit is 25.64 for all 4,096 bins, and would be 23.44 for the
// live ones.
test "a dip that's within the noise of all the bins stays pooled, though most are dead" {
  expect three_empty_bins(4).pools.map(pool => (pool.bins.size, Int(pool.count))) == [(1365, 5448)]
}

// The three bins' G is 29.97.
test "a dip that's beyond the noise of all the bins arrives, though most are dead" {
  pools = three_empty_bins(5).pools
  expect pools.map(pool => (pool.bins.size, Int(pool.count))) == [(3, 0), (1362, 6810)]
  expect pools[0].bins == [2482, 2602, 2722]
}

// Bin 3 has a G of 14.44, and its pool a limit of 13.16. For bin 11, they're 15.27 and 17.05.
test "only the dead bins that a pool spans raise its limit" {
  var counts = List.filled_by(64, bin => u32([3, 100].get(bin / 8) else 0))
  counts[3] = 13
  counts[11] = 145
  sweep = sent(with_live(Detector(64, 1, 1), (e, _, _) => e < 16), counts)
  expect sweep.total == 879
  expect sweep.pools.map(pool => pool.bins)
    == [[3], [0, 1, 2, 4, 5, 6, 7], [8, 9, 10, 11, 12, 13, 14, 15]]
}

// The middle energy is lifted out first. Its pool has an n of 16 and a limit of 14.55, so bin 17
// stays in it with a G of 14.26. The other pool has an n of 44 and a limit of 16.57, and bin 40 has
// a G of 16.00 or 16.71.
test "a lifted window's dead bins raise both pools' limits, and its live bins only its own" {
  detector = Detector(3, 16, 1, List.filled_by(12, at => 20 + at))
  var counts = by_place(detector, (e, _, _) => u32(if e == 1 { 10_000 } else { 98 }))
  counts[17] = 10_440
  counts[40] = 141
  expect sent(detector, counts).pools.map(pool => pool.bins.size) == [4, 32]

  counts[40] = 142
  pools = sent(detector, counts).pools
  expect pools.size == 3 and pools[0].bins == [16, 17, 18, 19] and pools[1].bins == [40]
}
