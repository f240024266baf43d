// The ground chooses each pool's count from a range. Those choices mustn't lean one way, or they'd
// add up over many sweeps where counting noise evens out.

import flyby { Detector, Sweep }
import random
import /demo/sky { observe }
import ./helpers/packets { sent }

// In a detector of 8 × 4 × 4 bins, these are (3, 0, 2) and (6, 1, 0).
const beam = 50
const stuck = 100

// Every bin counts 2, but for a beam of 27 and the bin that may be stuck.
fn steady_sweep(reading: u32, number: Int? = none) -> Sweep {
  var counts = List.filled(128, u32(2))
  counts[beam] = 27
  counts[stuck] = reading
  sent(Detector(8, 4, 4), counts, number: number)
}

fn pool_counts(sweep: Sweep) -> List<Int> { sweep.pools.map(pool => Int(pool.count)).sorted() }

test "a beam takes the middle of its range, and the sky makes up the total" {
  sweep = steady_sweep(2)
  expect sweep.total == 281 and sweep.counts[beam] == 27
  expect pool_counts(sweep) == [27, 254]
}

test "what a bin at the top of its range can't take goes to the next highest pool" {
  sweep = steady_sweep(65_535, each(none, 0, 1, -1, Int.max_value(), Int.min_value()))
  expect sweep.total == 65_814 and sweep.counts[beam] == 27 and sweep.counts[stuck] == 65_535
  expect pool_counts(sweep) == [27, 252, 65_535]
}

test "a bin at the bottom of its range leaves the other pools at their middles" {
  sweep = steady_sweep(65_280)
  expect sweep.total == 65_559 and sweep.counts[beam] == 27
  expect pool_counts(sweep) is [27, 247, 65_285] | [27, 248, 65_284]
}

// Adds up 4,000 numbered sweeps of a noisy beam of 25 on a noisy sky of 2. Returns what each bin
// counted, and what it decoded to.
fn noisy_sums(reading: u32?) -> (List<Int>, List<Int>) {
  var rng = random.new(1), rates = List.filled(128, 2.0)
  rates[beam] = 25.0
  var counted = List.filled(128, 0), decoded = List.filled(128, 0)
  for number in 0..4000 {
    var counts = observe(rates, edit rng)
    if reading is some(count) { counts[stuck] = count }
    for bin, count in sent(Detector(8, 4, 4), counts, number: number).counts {
      counted[bin] += counts[bin]
      decoded[bin] += count
    }
  }

  (counted, decoded)
}

fn percent_off(decoded: Int, counted: Int) -> F64 {
  100.0 * F64((decoded - counted).abs()) / F64(counted)
}

test "a beam adds up to what it counted" {
  set_time_limit(120s)
  (counted, decoded) = noisy_sums(none)
  expect percent_off(decoded[beam], counted[beam]) <= 0.75
}

fn sky_sum(sums: [Int]) -> Int { sums.sum() - sums[beam] - sums[stuck] }

test "a beam and the sky add up to what they counted, beside a stuck bin" {
  set_time_limit(120s)
  (counted, decoded) = noisy_sums(each(u32(65_535), u32(65_280)))
  expect percent_off(decoded[beam], counted[beam]) <= 1.0
  expect percent_off(sky_sum(decoded), sky_sum(counted)) <= 1.3
}
