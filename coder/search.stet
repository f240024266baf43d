// Keeps track of which pool each bin is in, and finds a pool's most significant split.

import ./detector { Coordinate, Detector }
import ./noise { Tally, may_exceed, noise_limit, significance }
import ./packet { number_bits }
import ./scale { Count, level_of }
import ./split { Block, Split, Window, every_energy, whole }

// A pool while it's being encoded. Its bins are those with its label, which are all in its block.
pub data Region { label: u32, block: Block, tally: Tally }

// A split that a region could take, and the bits that it would add to the packet.
pub data Offer { split: Split, inside: Tally, significance: F64, bits: Int }

// The bits that a pool takes: one to say that it isn't split, and its level.
pub fn pool_bits(count: Count) -> Int { 1 + number_bits(level_of(count)) }

const dead_label = u32.max_value()

pub type Search {
  pub readonly detector: Detector,
  sigmas: F64,
  labels: List<u32>,
  next_label: u32 = 0,
  // The region that was last surveyed, summed for each direction…
  direction_bins: List<u32>,
  direction_counts: List<u64>,
  // …and for each energy, each azimuth and each elevation.
  profiles: [List<Tally>; 3],
}

pub fn Search.new(take detector: Detector, sigmas: F64) -> Search {
  directions = detector.azimuths * detector.elevations
  Search {
    sigmas,
    labels: List.filled(detector.bins(), dead_label),
    direction_bins: List.filled(directions, u32(0)),
    direction_counts: List.filled(directions, u64(0)),
    profiles: [
      List.filled(detector.energies, Tally {}),
      List.filled(detector.azimuths, Tally {}),
      List.filled(detector.elevations, Tally {}),
    ],
    detector,
  }
}

// Puts all the live bins in one region. Returns it, and the sum of what the dead bins reported.
pub fn Search.start(edit self, counts: [u32]) -> (Region, Count) {
  require counts.size == @labels.size

  var live = Tally {}, dead_total: Count = 0
  for bin, is_dead in @detector.is_dead {
    @labels[bin] = if is_dead { dead_label } else { 0 }
    if is_dead {
      dead_total += counts[bin]
    } else {
      live.add(Tally { bins: 1, count: counts[bin] })
    }
  }

  @next_label = 1
  (Region { label: 0, block: whole(@detector), tally: live }, dead_total)
}

// Carries out a split, and returns the inside and the rest.
pub fn Search.divide(edit self, region: Region, offer: Offer) -> (Region, Region) {
  inside = Region {
    label: @next_label,
    block: region.block.inside(offer.split),
    tally: offer.inside,
  }

  @next_label += 1
  inside.block.each_bin(@detector, bin => {
    @labels[bin] = if @labels[bin] == region.label { inside.label } else { @labels[bin] }
  })

  rest = Region {
    label: region.label,
    block: region.block.rest(offer.split),
    tally: region.tally.without(offer.inside),
  }

  (inside, rest)
}

// Returns the most significant of the region's splits that exceed noise and fit in `room` bits.
pub fn Search.best_offer(edit self, counts: [u32], region: Region, room: Int) -> Offer? {
  if region.tally.bins < 2 or region.tally.count == 0 { return none }
  (highest, lowest) = @survey(counts, region)

  var contest = Contest { region, room, to_beat: noise_limit(region.tally.bins, @sigmas) }
  for axis, span in region.block.spans {
    var below = Tally {}
    for at in span.start + 1..span.end {
      below.add(@profiles[axis][at - 1])
      contest.enter(:cut(axis, at), below)
    }
  }

  @try_windows(counts, @locate(counts, region, highest), edit contest)
  @try_windows(counts, @locate(counts, region, lowest), edit contest)
  contest.best
}

fn Search.try_windows(self, counts: [u32], center: [Coordinate; 3], edit contest: Contest) {
  region = contest.region
  widest = Window { center, energy_reach: every_energy, direction_reach: 1 }
  [energies, azimuths, elevations] = region.block.inside(:window(widest)).spans

  // The windows are nested, so each bin is first added only to the smallest that has it.
  var shells = [[Tally {}; 2]; every_energy + 1]
  for energy in energies.start..energies.end {
    edit shell = shells[min((energy - center[0]).abs(), every_energy)]
    for azimuth in azimuths.start..azimuths.end {
      row = @detector.bin(energy, azimuth, 0)
      for elevation in elevations.start..elevations.end {
        if @labels[row + elevation] != region.label { continue }
        is_off_center = azimuth != center[1] or elevation != center[2]
        shell[Int(is_off_center)].add(Tally { bins: 1, count: counts[row + elevation] })
      }
    }
  }

  var narrow = Tally {}, wide = Tally {}
  for energy_reach, shell in shells {
    narrow.add(shell[0])
    wide.add(shell[0])
    wide.add(shell[1])
    contest.enter(:window(Window { center, energy_reach, direction_reach: 0 }), narrow)
    contest.enter(:window(Window { center, energy_reach, direction_reach: 1 }), wide)
  }
}

// A region's highest or lowest count, and the first energy that has it.
data Extreme { count: Int, energy: Coordinate }

// Returns the first of the region's bins that has this count.
fn Search.locate(self, counts: [u32], region: Region, extreme: Extreme) -> [Coordinate; 3] {
  [_, azimuths, elevations] = region.block.spans
  for azimuth in azimuths.start..azimuths.end {
    row = @detector.bin(extreme.energy, azimuth, 0)
    for elevation in elevations.start..elevations.end {
      if counts[row + elevation] == extreme.count and @labels[row + elevation] == region.label {
        return [extreme.energy, azimuth, elevation]
      }
    }
  }

  panic("the survey found this count at this energy")
}

type Contest { region: Region, room: Int, to_beat: F64, best: Offer? = none }

inline fn Contest.enter(edit self, split: Split, inside: Tally) {
  pool = @region.tally
  if not (0 < inside.bins < pool.bins and may_exceed(inside, pool, @to_beat)) { return }
  score = significance(inside, pool)
  if score <= @to_beat { return }

  // A bit that marks the split, the split, and two pools take the place of one pool.
  new_pools = pool_bits(inside.count) + pool_bits(pool.count - inside.count)
  bits = 1 + @region.block.split_bits(split) + new_pools - pool_bits(pool.count)
  if bits > @room { return }

  @to_beat = score
  @best = Offer { split, inside, significance: score, bits }
}

// Fills in the profiles, across the region's block. Returns its highest and lowest counts.
fn Search.survey(edit self, counts: [u32], region: Region) -> (Extreme, Extreme) {
  [energies, azimuths, elevations] = region.block.spans

  // Each energy is scanned as one run of directions, from the block's first to its last, since long
  // runs suit vector instructions. Any that are outside the block have other labels.
  first = @detector.bin(0, azimuths.start, elevations.start)
  end = @detector.bin(0, azimuths.end - 1, elevations.end - 1) + 1
  @direction_bins[first..end].fill(0)
  @direction_counts[first..end].fill(0)

  var highest = Extreme { count: -1, energy: 0 }, lowest = Extreme { count: 1 << 32, energy: 0 }
  for energy in energies.start..energies.end {
    plane = @detector.bin(energy, 0, 0)
    run = add_run(
      counts[plane + first..plane + end],
      @labels[plane + first..plane + end],
      region.label,
      edit @direction_bins[first..end],
      edit @direction_counts[first..end],
    )

    @profiles[0][energy] = run.tally
    if run.tally.bins == 0 { continue }
    if run.highest > highest.count { highest = Extreme { count: run.highest, energy } }
    if run.lowest < lowest.count { lowest = Extreme { count: run.lowest, energy } }
  }

  @profiles[2][elevations.start..elevations.end].fill(Tally {})
  for azimuth in azimuths.start..azimuths.end {
    var row = Tally {}
    for elevation in elevations.start..elevations.end {
      at = azimuth * @detector.elevations + elevation
      direction = Tally { bins: @direction_bins[at], count: Int(@direction_counts[at]) }
      row.add(direction)
      @profiles[2][elevation].add(direction)
    }

    @profiles[1][azimuth] = row
  }

  (highest, lowest)
}

data Run { tally: Tally, highest: u32, lowest: u32 }

// Adds the bins that have the label to their directions' sums, and sums them up.
//
// The sums wrap only so that they need no checks. At most 2^16 numbers of 32 bits go into each.
simd fn add_run(
  counts: [u32],
  labels: [u32],
  label: u32,
  edit direction_bins: [u32],
  edit direction_counts: [u64],
) -> Run {
  require labels.size == counts.size
  require direction_bins.size == counts.size, direction_counts.size == counts.size

  var bins = u32(0), sum = u64(0), highest = u32(0), lowest = u32.max_value()
  for at in 0..counts.size {
    is_member = labels[at] == label
    count = if is_member { counts[at] } else { 0 }
    direction_bins[at] +%= u32(is_member)
    direction_counts[at] +%= u64(count)
    bins +%= u32(is_member)
    sum +%= u64(count)
    highest = max(highest, count)
    lowest = min(lowest, if is_member { count } else { u32.max_value() })
  }

  Run { tally: Tally { bins, count: Int(sum) }, highest, lowest }
}
