// A slow and obvious statement of which splits a pool has, what they cost and what they show. It
// calls none of the encoder's code.

import ./detector { Detector }
import ./split { Cover, Split }

pub data Bin { number: Int, place: [Int; 3], count: Int, exposure: Int }

// `low` and `high` are the corners of the pool's block, and both are in it. `dead` has the dead
// bins that lie between them.
pub data PlainPool { bins: List<Bin>, dead: List<Bin>, low: [Int; 3], high: [Int; 3] }

// `significance` is twice the gain in Poisson log-likelihood from giving each side a rate of its
// own. One that's `at_limit` ties with the noise limit, so rounding decides whether it's available.
pub data Choice { split: Split, significance: F64, added_bits: Int, at_limit: Bool }

pub fn Choice.is_due(self, room: Int) -> Bool { @added_bits <= room and not @at_limit }

pub fn first_pool(detector: Detector, counts: [u32], table: [Int]?) -> PlainPool {
  var bins = List<Bin>(), dead = List<Bin>(), number = 0
  for energy in 0..detector.energies {
    for azimuth in 0..detector.azimuths {
      for elevation in 0..detector.elevations {
        exposure = if table is some(exposures) { exposures[number] } else { 1 }
        bin = Bin { number, place: [energy, azimuth, elevation], count: counts[number], exposure }
        if detector.is_dead[number] { dead.push(bin) } else { bins.push(bin) }
        number += 1
      }
    }
  }

  high = [Int(detector.energies) - 1, detector.azimuths - 1, detector.elevations - 1]
  PlainPool { bins, dead, low: [0, 0, 0], high }
}

pub fn PlainPool.count(self) -> Int { @bins.sum(bin => bin.count) }

pub fn PlainPool.exposure(self) -> Int { @bins.sum(bin => bin.exposure) }

// The splits that have live bins on both sides, and show more than noise.
pub fn PlainPool.available(self, sigmas: F64) -> List<Choice> {
  (total, whole, grid) = (@count(), @exposure(), @grid())
  (@cuts() + @windows()).filter_map(split => {
    (low, high) = @corners(split)
    var bins = 0, count = 0, exposure = 0
    for plane in grid[low[0]..=high[0]] {
      for row in plane[low[1]..=high[1]] {
        for cell in row[low[2]..=high[2]] {
          (counted, exposed) = cell else continue
          (bins, count, exposure) = (bins + 1, count + counted, exposure + exposed)
        }
      }
    }

    if bins == 0 or bins == @bins.size { return none }
    apart = log_likelihood(count, exposure) + log_likelihood(total - count, whole - exposure)
    significance = 2.0 * (apart - log_likelihood(total, whole))
    excess = significance - (sigmas.powi(2) + 2.0 * F64(@bins.size + @dead.size).ln())
    at_limit = excess.abs() < 1e-12
    if excess <= 0.0 and not at_limit { return none }

    pool_bits = leaf_bits(count) + leaf_bits(total - count) - leaf_bits(total)
    Choice { split, significance, added_bits: 1 + @split_bits(split) + pool_bits, at_limit }
  })
}

// Sets apart the watched bins that fit, in the order listed. Returns their pools and then that of
// the other bins, and the bits that are left.
pub fn PlainPool.set_apart(self, watched: [Int], budget: Int) -> (List<PlainPool>, Int) {
  var pools = List<PlainPool>(), others = copy self, room = budget
  for at, number in watched {
    if watched[..at].has(number) { continue }
    bin = others.bins.first_where(bin => bin.number == number) else continue
    [energy, azimuth, elevation] = bin.place
    split = Split.window([:around(energy, 0), :around(azimuth, 0), :around(elevation, 0)])
    [alone, rest] = others.divide(split)
    pool_bits = leaf_bits(alone.count()) + leaf_bits(rest.count()) - leaf_bits(others.count())
    added_bits = 1 + others.split_bits(split) + pool_bits
    if rest.bins.is_empty() or added_bits > room { continue }

    pools.push(alone)
    (others, room) = (rest, room - added_bits)
  }

  (pools + [others], room)
}

// The pool's counts and exposures by energy, azimuth and elevation, with none where a bin isn't in
// the pool.
fn PlainPool.grid(self) -> List<List<List<(Int, Int)?>>> {
  row = List<(Int, Int)?>.filled(@high[2] + 1, none)
  var grid = List.filled(@high[0] + 1, List.filled(@high[1] + 1, row))
  for bin in @bins {
    grid[bin.place[0]][bin.place[1]][bin.place[2]] = (bin.count, bin.exposure)
  }

  grid
}

// Returns the inside of a split, and the rest.
pub fn PlainPool.divide(self, split: Split) -> [PlainPool; 2] {
  (low, high) = @corners(split)
  bins = @bins.filter(bin => bin.is_between(low, high))
  inside = PlainPool { bins, dead: @dead.filter(bin => bin.is_between(low, high)), low, high }
  var rest = PlainPool { ..self, bins: @bins.filter(bin => not bin.is_between(low, high)) }
  if split is :cut(axis, at) { rest.low[axis] = at }
  rest.dead = @dead.filter(bin => bin.is_between(rest.low, rest.high))
  [inside, rest]
}

fn PlainPool.cuts(self) -> List<Split> {
  var splits = List<Split>()
  for axis in 0..3 {
    for at in @low[axis] + 1..=@high[axis] { splits.push(:cut(axis, at)) }
  }

  splits
}

fn PlainPool.windows(self) -> List<Split> {
  var splits = List<Split>()
  for energies in @covers(0, [1, 3, 5]) {
    for azimuths in @covers(1, [1, 3]) {
      for elevations in @covers(2, [1, 3]) {
        splits.push(:window([energies, azimuths, elevations]))
      }
    }
  }

  splits
}

fn PlainPool.covers(self, axis: Int, lengths: [Int]) -> List<Cover> {
  var covers: List<Cover> = [:all]
  for length in lengths {
    for center in @low[axis]..=@high[axis] { covers.push(:around(center, length / 2)) }
  }

  covers
}

// The lowest and highest corners of a split's inside.
fn PlainPool.corners(self, split: Split) -> ([Int; 3], [Int; 3]) {
  var low = @low, high = @high
  match split {
    :cut(axis, at) => high[axis] = at - 1
    :window(covers) => for axis, cover in covers {
      :around(center, reach) = cover else continue
      low[axis] = max(@low[axis], center - reach)
      high[axis] = min(@high[axis], center + reach)
    }
  }

  (low, high)
}

fn Bin.is_between(self, low: [Int; 3], high: [Int; 3]) -> Bool {
  low[0] <= @place[0] <= high[0]
    and low[1] <= @place[1] <= high[1]
    and low[2] <= @place[2] <= high[2]
}

fn PlainPool.split_bits(self, split: Split) -> Int {
  match split {
    :cut(axis, _) => 2 + bits_to_choose(@high[axis] - @low[axis])
    :window(covers) => 2 + [0, 1, 2].sum(axis => {
      size = @high[axis] - @low[axis] + 1
      reach_bits = if size == 1 { 0 } else if size == 2 { 1 } else { 2 }
      reach_bits + if covers[axis] is :all { 0 } else { bits_to_choose(size) }
    })
  }
}

fn log_likelihood(count: Int, exposure: Int) -> F64 {
  if count == 0 { 0.0 } else { F64(count) * (F64(count) / F64(exposure)).ln() }
}

pub fn leaf_bits(count: Int) -> Int { 1 + code_bits(level(count)) }

fn level(count: Int) -> Int {
  if count < 16 { return count }
  var root = 2 * count.isqrt() + 2
  while root * root / 4 > count { root -= 1 }
  root + 8
}

pub fn code_bits(number: Int) -> Int {
  var bits = 6, first_longer = 32
  while number >= first_longer {
    bits += 2
    first_longer = 2 * first_longer + 32
  }

  bits
}

fn bits_to_choose(choices: Int) -> Int {
  var bits = 0
  while 1 << bits < choices { bits += 1 }
  bits
}
