// Keeps track of which pool each bin is in, and finds a pool's most significant split.

import ./detector { Detector }
import ./losers { Losers }
import ./noise { Tally, may_exceed, noise_limit, significance }
import ./packet { number_bits }
import ./scale { Count, level_of }
import ./split { Block, Cover, Split, max_split_bits, whole }
import ./sums { PackedTally, Row, Sums, unpack }

// A pool while it's being encoded. Its bins are those with its label, which are all in its block.
pub data Region { label: u32, block: Block, tally: Tally }

// A split that a region could take, and the bits that it would add to the packet.
pub data Offer { split: Split, inside: Tally, significance: F64, bits: Int }

// The bits that a pool takes: one to say that it isn't split, and its level.
pub fn pool_bits(count: Count) -> Int { 1 + number_bits(level_of(count)) }

const dead_label = u32.max_value()

pub type Search {
  pub readonly detector: Detector,
  sigmas: F64,
  labels: List<u32>,
  next_label: u32 = 0,
  // These two are for the region that's being searched.
  sums: Sums,
  losers: Losers,
}
  claim @labels.size == @detector.bins() and @sums.has_room_for(@detector)

pub fn Search.new(take detector: Detector, sigmas: F64) -> Search {
  Search {
    sigmas,
    labels: List.filled(detector.bins(), dead_label),
    sums: Sums(detector),
    losers: Losers(detector.bins()),
    detector,
  }
}

// Puts all the live bins in one region. Returns it, and the sum of what the dead bins reported.
pub fn Search.start(edit self, counts: [u32]) -> (Region, Count) {
  require counts.size == @labels.size

  var live = Tally {}, dead_total: Count = 0
  for bin, is_dead in @detector.is_dead {
    @labels[bin] = if is_dead { dead_label } else { 0 }
    if is_dead {
      dead_total += counts[bin]
    } else {
      live.add(Tally { bins: 1, count: counts[bin] })
    }
  }

  @next_label = 1
  (Region { label: 0, block: whole(@detector), tally: live }, dead_total)
}

// Carries out a split, and returns the inside and the rest.
pub fn Search.divide(edit self, region: Region, offer: Offer) -> (Region, Region) {
  inside = Region {
    label: @next_label,
    block: region.block.inside(offer.split),
    tally: offer.inside,
  }

  @next_label += 1
  for bin in inside.block.bins(@detector) {
    @labels[bin] = if @labels[bin] == region.label { inside.label } else { @labels[bin] }
  }

  rest = Region {
    label: region.label,
    block: region.block.rest(offer.split),
    tally: region.tally.without(offer.inside),
  }

  (inside, rest)
}

// Returns the most significant of the region's splits that exceed noise and fit in `room` bits.
pub fn Search.best_offer(edit self, counts: [u32], region: Region, room: Int) -> Offer? {
  require counts.size == @labels.size and region.block.is_part_of(@detector)

  if region.tally.bins < 2 or region.tally.count == 0 { return none }

  @sums.fill(@detector, region.block, counts, @labels, region.label)
  var contest = Contest(region, room, noise_limit(region.tally.bins, @sigmas))
  @sums.each_cut((axis, at, packed) => {
    below = unpack(packed)
    if contest.better_score(below) is some(score) { contest.enter(:cut(axis, at), below, score) }
  })

  @losers.clear(region.tally.bins)
  @sums.each_row(row => try_row(row, edit @losers, edit contest))
  contest.best
}

inline fn try_row(row: Row, edit losers: Losers, edit contest: Contest) {
  if not contest.may_fit(row, :all) { return }
  if not losers.has(row.total) { try_window(row, :all, row.total, edit losers, edit contest) }

  // The row's other windows all take the same bits.
  block = contest.region.block
  if not contest.may_fit(row, :around(block.spans[row.axis].start, 0)) { return }
  for reach in 0..block.reaches(row.axis) {
    row.each_center(reach, (center, inside) => {
      if losers.has(inside) { return }
      try_window(row, :around(center, reach), inside, edit losers, edit contest)
    })
  }
}

inline fn try_window(
  row: Row,
  cover: Cover,
  inside: PackedTally,
  edit losers: Losers,
  edit contest: Contest,
) {
  if contest.better_score(unpack(inside)) is some(score) {
    contest.enter(row.window(cover), unpack(inside), score)
  } else {
    losers.add(inside)
  }
}

type Contest {
  region: Region,
  room: Int,
  // The most that the room can leave for the split itself, however the count is divided.
  split_room: Int,
  to_beat: F64,
  best: Offer? = none,
}

fn Contest.new(region: Region, room: Int, to_beat: F64) -> Contest {
  Contest { region, room, split_room: room - least_overhead(region.tally.count), to_beat }
}

// What a split adds besides its own bits: a bit that marks it, and two pools in the place of one.
fn overhead(count: Count, inside: Count) -> Int {
  1 + pool_bits(inside) + pool_bits(count - inside) - pool_bits(count)
}

// One of the two pools has at least half of the count.
fn least_overhead(count: Count) -> Int {
  1 + pool_bits(0) + pool_bits(count / 2) - pool_bits(count)
}

// False only if the window can't fit, whatever it holds. As the packet fills, most pools are
// searched again, and a window that doesn't fit would be scored without ever raising the score to
// beat.
inline fn Contest.may_fit(self, row: Row, cover: Cover) -> Bool {
  @split_room >= max_split_bits or @region.block.split_bits(row.window(cover)) <= @split_room
}

// The significance of a split with this inside, if it's the highest so far.
inline fn Contest.better_score(self, inside: Tally) -> F64? {
  pool = @region.tally
  if not (0 < inside.bins < pool.bins and may_exceed(inside, pool, @to_beat)) { return none }
  score = significance(inside, pool)
  if score > @to_beat { score } else { none }
}

// Makes a split with a better score the best, if it fits.
fn Contest.enter(edit self, split: Split, inside: Tally, score: F64) {
  bits = @region.block.split_bits(split) + overhead(@region.tally.count, inside.count)
  if bits > @room { return }

  @to_beat = score
  @best = Offer { split, inside, significance: score, bits }
}
