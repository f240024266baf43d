// Dead bins don't lower the noise limit of a pool that spans them.

import flyby { Detector, Encoder, Sweep }
import /tests/helpers/detectors { with_live }
import /tests/helpers/packets { sent }

// Two bins of every three are dead. The others count the same, but for three that count nothing.
fn three_empty_bins(count: u32) -> Sweep {
  detector = with_live(Detector(32, 16, 8), (e, a, l) => (e + a + l) % 3 == 0)
  var counts = List.filled(4096, count)
  for (e, a) in [(19, 6), (20, 5), (21, 4)] { counts[detector.bin(e, a, 2)] = 0 }
  sent(detector, counts)
}

// Their G is 23.97. The limit is 25.64 for all 4,096 bins, and would be 23.44 for the live ones.
test "a dip that's within the noise of all the bins stays pooled, though most are dead" {
  expect three_empty_bins(4).pools.map(pool => (pool.bins.size, Int(pool.count))) == [(1365, 5448)]
}

// Their G is 29.97.
test "a deeper one still arrives" {
  pools = three_empty_bins(5).pools
  expect pools.map(pool => (pool.bins.size, Int(pool.count))) == [(3, 0), (1362, 6810)]
  expect pools[0].bins == [2482, 2602, 2722]
}

// Bin 3 has a G of 14.44, and its pool a limit of 13.16. For bin 11, they're 15.27 and 17.05.
test "only the dead bins that a pool spans raise its limit" {
  var counts = List.filled_by(64, bin => u32([3, 100].get(bin / 8) else 0))
  counts[3] = 13
  counts[11] = 145
  sweep = sent(with_live(Detector(64, 1, 1), (e, _, _) => e < 16), counts)
  expect sweep.total == 879
  expect sweep.pools.map(pool => pool.bins)
    == [[3], [0, 1, 2, 4, 5, 6, 7], [8, 9, 10, 11, 12, 13, 14, 15]]
}
