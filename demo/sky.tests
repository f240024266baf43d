// What a scientist would ask of whole sweeps with real counting noise.

import /tests/helpers/packets { sent }
import /tests/helpers/places { bins_where }

test "pure noise stays in one pool in at least 95 sweeps of 100, whatever the room" {
  detector = Detector(each(2, 16), 4, 4)
  rates = List.filled(detector.bins(), each(0.02, 1.0, 20.0, 1e6))
  var rng = random.new(1), whole_sweeps = 0
  for _ in 0..200 {
    if sent(detector, observe(rates, edit rng), 1000).pools.size == 1 { whole_sweeps += 1 }
  }

  expect whole_sweeps >= 190
}

test "a beam of one bin stays in that bin, in a small packet" (seed: u32) {
  detector = Detector(32, 16, 8)
  var rng = random.new(seed), rates = List.filled(detector.bins(), 10.0)
  beam = rng.below(detector.bins())
  rates[beam] = 120.0
  counts = observe(rates, edit rng)
  sweep = sent(detector, counts, flyby.min_allowance)
  expect (sweep.counts[beam] - counts[beam]).pow(2) <= counts[beam]
  expect sweep.pools.any(pool => pool.bins == [beam])
}

test "a beam beside a bright plasma stays in its bin" {
  detector = Detector(32, 16, 8)
  var rng = random.new(each(0..5)), rates = plasma(detector, 200.0)
  beam = detector.bin(26, 13, 4)
  rates[beam] += 90.0
  expect sent(detector, observe(rates, edit rng), 256).pools.any(pool => pool.bins == [beam])
}

// The mean squared distance from the true rates, where counting noise alone gives 1.
fn distance(counts: [Int], rates: [F64]) -> F64 {
  var sum = 0.0
  for bin, rate in rates { sum += (F64(counts[bin]) - rate).powi(2) / rate }
  sum / F64(rates.size)
}

test "a larger packet comes closer to the plasma, until it's closer than the raw counts" {
  detector = Detector(32, 16, 8)
  var rng = random.new(1)
  rates = plasma(detector, 50.0)
  counts = observe(rates, edit rng)
  small = distance(sent(detector, counts, 64).counts, rates)
  medium = distance(sent(detector, counts, 112).counts, rates)
  large = distance(sent(detector, counts, 1024).counts, rates)
  expect small > medium and medium > large
  expect large < distance(counts.map(count => Int(count)), rates)
}

// Expects a feature on a background of 10 to keep most of its contrast, in each of 20 sweeps.
fn expect_arrives(mean: F64, is_in: fn(Int, Int, Int) -> Bool) {
  detector = Detector(32, 16, 8)
  feature = bins_where(detector, is_in)
  var rng = random.new(1), rates = List.filled(4096, 10.0)
  for bin in feature { rates[bin] = mean }
  for _ in 0..20 {
    counts = observe(rates, edit rng)
    sweep = sent(detector, counts, 512)
    expect 2 * feature.sum(bin => sweep.counts[bin] - 10)
      > feature.sum(bin => Int(counts[bin]) - 10)
  }
}

test "a beam arrives though none of its bins stands out alone" {
  expect_arrives(16.0, (e, a, l) => 15 <= e <= 17 and 7 <= a <= 9 and 3 <= l <= 5)
}

test "a line at one energy arrives through counting noise" {
  expect_arrives(15.0, (e, _, _) => e == 16)
}
