// A slow and obvious statement of which splits a pool has, what they cost and what they show. It
// calls none of the encoder's code.

import ./detector { Detector }
import ./split { Split, Window }

pub data Bin { number: Int, place: [Int; 3], count: Int }

// `low` and `high` are the corners of the pool's block, and both are in it.
pub data PlainPool { bins: List<Bin>, low: [Int; 3], high: [Int; 3] }

pub data Choice { split: Split, inside: PlainPool, rest: PlainPool, split_bits: Int }

pub fn first_pool(detector: Detector, counts: [u32]) -> PlainPool {
  var bins = List<Bin>(), number = 0
  for energy in 0..detector.energies {
    for azimuth in 0..detector.azimuths {
      for elevation in 0..detector.elevations {
        bin = Bin { number, place: [energy, azimuth, elevation], count: counts[number] }
        if not detector.is_dead[number] { bins.push(bin) }
        number += 1
      }
    }
  }

  high = [Int(detector.energies) - 1, detector.azimuths - 1, detector.elevations - 1]
  PlainPool { bins, low: [0, 0, 0], high }
}

pub fn PlainPool.count(self) -> Int { @bins.sum(bin => bin.count) }

// The splits that have live bins on both sides, and show more than noise at 3 sigmas.
pub fn PlainPool.available(self) -> List<Choice> {
  highest = @bins.max_by(bin => (bin.count, -bin.number)) else panic("a pool has bins")
  lowest = @bins.min_by(bin => (bin.count, bin.number)) else panic("a pool has bins")
  (@cuts() + @windows(highest.place) + @windows(lowest.place)).filter(choice => {
    if choice.inside.bins.is_empty() or choice.rest.bins.is_empty() { return false }
    choice.significance() > 9.0 + 2.0 * F64(@bins.size).ln()
  })
}

fn PlainPool.cuts(self) -> List<Choice> {
  var choices = List<Choice>()
  for axis in 0..3 {
    for at in @low[axis] + 1..=@high[axis] {
      var inside = PlainPool { ..self, bins: @bins.filter(bin => bin.place[axis] < at) }
      var rest = PlainPool { ..self, bins: @bins.filter(bin => bin.place[axis] >= at) }
      inside.high[axis] = at - 1
      rest.low[axis] = at
      split_bits = 2 + bits_to_choose(@high[axis] - @low[axis])
      choices.push(Choice { split: :cut(axis, at), inside, rest, split_bits })
    }
  }

  choices
}

fn PlainPool.windows(self, center: [Int; 3]) -> List<Choice> {
  split_bits = 5 + [0, 1, 2].sum(axis => bits_to_choose(@high[axis] - @low[axis] + 1))
  var choices = List<Choice>()
  for energy_reach, energies in [0, 1, 2, 1_000_000] {
    for direction_reach in 0..2 {
      var inside = copy self
      for axis, reach in [energies, direction_reach, direction_reach] {
        inside.low[axis] = max(@low[axis], center[axis] - reach)
        inside.high[axis] = min(@high[axis], center[axis] + reach)
      }

      inside.bins = @bins.filter(bin => inside.surrounds(bin))
      rest = PlainPool { ..self, bins: @bins.filter(bin => not inside.surrounds(bin)) }
      window = Window { center: [center[0], center[1], center[2]], energy_reach, direction_reach }
      choices.push(Choice { split: :window(window), inside, rest, split_bits })
    }
  }

  choices
}

fn PlainPool.surrounds(self, bin: Bin) -> Bool {
  [0, 1, 2].all(axis => @low[axis] <= bin.place[axis] <= @high[axis])
}

// Twice the gain in Poisson log-likelihood from giving each side a rate of its own.
pub fn Choice.significance(self) -> F64 {
  together = log_likelihood(@inside.count() + @rest.count(), @inside.bins.size + @rest.bins.size)
  inside = log_likelihood(@inside.count(), @inside.bins.size)
  2.0 * (inside + log_likelihood(@rest.count(), @rest.bins.size) - together)
}

fn log_likelihood(count: Int, bins: Int) -> F64 {
  if count == 0 { 0.0 } else { F64(count) * (F64(count) / F64(bins)).ln() }
}

pub fn Choice.added_bits(self) -> Int {
  before = leaf_bits(@inside.count() + @rest.count())
  1 + @split_bits + leaf_bits(@inside.count()) + leaf_bits(@rest.count()) - before
}

pub fn leaf_bits(count: Int) -> Int { 1 + code_bits(level(count)) }

fn level(count: Int) -> Int {
  if count < 16 { return count }
  var root = 2 * count.isqrt() + 2
  while root * root / 4 > count { root -= 1 }
  root + 8
}

pub fn code_bits(number: Int) -> Int {
  var bits = 6, first_longer = 32
  while number >= first_longer {
    bits += 2
    first_longer = 2 * first_longer + 32
  }

  bits
}

fn bits_to_choose(choices: Int) -> Int {
  var bits = 0
  while 1 << bits < choices { bits += 1 }
  bits
}
