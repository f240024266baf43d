import random
import ./scale { level_of }

test "small counts stay exact, and the rounded ones make up the total" {
  // The last two levels stand for 100 to 109, and 400 to 419.
  levels: List<Level> = [0, 7, level_of(100), level_of(400)]
  expect share_total(507, levels) == [0, 7, 100, 400]
  expect share_total(521, levels) == [0, 7, 104, 410]
  expect share_total(535, levels) == [0, 7, 109, 419]
  expect share_total(506, levels) is none and share_total(536, levels) is none
  expect share_total(10, [3, 7]) == [3, 7]
}

test "what's over or short goes to the highest range, and then to the next" {
  // These stand for 49 to 55, 25 to 29, and 64 to 71.
  levels = [level_of(49), level_of(25), level_of(64)]
  expect share_total(149, levels) == [52, 27, 70] and share_total(144, levels) == [52, 27, 65]
  expect share_total(152, levels) == [54, 27, 71] and share_total(141, levels) == [50, 27, 64]
  expect share_total(154, levels) == [55, 28, 71] and share_total(139, levels) == [49, 26, 64]

  // The range from 20 to 24 is as wide as that from 25 to 29, but lower.
  expect share_total(51, [level_of(20), level_of(25)]) == [22, 29]
  expect share_total(51, [level_of(25), level_of(20)]) == [29, 22]
}

// The highest of some pools, whose range is so wide that it can take all that's over or short.
const wide_count = 1 << 40

test "many pools with two middles leave no halves for the highest to make up" {
  // The range from 16 to 19 has the middles 17 and 18.
  levels = List.filled(100, level_of(16)) + [level_of(wide_count)]
  counts = try share_total(wide_count + each(500_000..500_010), levels)
  expect counts[..100].sum() == 1750
}

// Twice the distance from the middle, which is 1 or -1 for a range that has two.
fn twice_off_middle(level: Level, count: Count) -> Int {
  2 * count - lowest(level) - highest(level)
}

// Tossing a coin between two middles would be about 32 out, after 1,000 sweeps.
test "each pool averages the middle of its range, as the total rises in small steps" (seed: u32) {
  var rng = random.new(seed)
  counted = List.filled_by(rng.between(1, 8), _ => rng.below(1 << rng.below(20)))
  (first, step) = (wide_count + counted.sum() + rng.between(100_000, 900_000), rng.between(1, 16))
  levels = (counted + [wide_count]).map(count => level_of(count))
  var offsets = List.filled(counted.size, 0)
  for sweep in 0..1000 {
    counts = try share_total(first + sweep * step, levels)
    for at, edit sum in offsets { sum += twice_off_middle(levels[at], counts[at]) }
  }

  expect offsets.all(sum => sum.abs() <= 32)
}

test "a pool averages the middle of its range, though the total stays the same" (seed: u32) {
  var rng = random.new(seed), sum = 0
  for _ in 0..1000 {
    (first, second) = (rng.below(1 << 20), rng.below(1 << 20))
    levels =
      [33, first, second, wide_count + 500_000 - first - second].map(count => level_of(count))
    sum += twice_off_middle(levels[0], (try share_total(wide_count + 500_033, levels))[0])
  }

  expect sum.abs() <= 200
}
