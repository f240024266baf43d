// Scores the splits of one pool, and keeps the most significant that exceeds noise and fits.

import ./cost { least_overhead, overhead }
import ./detector { Coordinate }
import ./lists { sum_over }
import ./noise { Sample, Tally, may_exceed, significance }
import ./partition { Offer, Region }
import ./queue { Priority }
import ./scale { Count }
import ./split { Axis, Block, Cover, Split, max_split_bits }
import ./sums { FlatCover, PackedTally, Row, Weights, unpack }

pub type Contest {
  pub readonly region: Region,
  // The sum of the region's ratios, or its number of bins if the detector has none.
  pub readonly exposure: Count,
  pub readonly room: Int,
  // The most that the room can leave for the split itself, however the count is divided.
  split_room: Int,
  to_beat: F64,
  pub readonly best: Offer? = none,
  pub readonly truth: ProofOnly<Truth>,
}
  claim @truth.gives_tallies(@region)
  claim if @best is some(offer) {
    offer.is_for(@region, @truth.weights.detector, @truth.counts) and offer.bits <= @room
  }

pub fn Contest.new(
  region: Region,
  exposure: Count,
  room: Int,
  to_beat: F64,
  truth: ProofOnly<Truth>,
) -> Contest {
  proved require truth.gives_tallies(region)

  Contest {
    region,
    exposure,
    room,
    split_room: room - least_overhead(region.tally.count),
    to_beat,
    truth,
  }
}

// False only if the window can't fit, whatever it holds. As the packet fills, most pools are
// searched again, and a window that doesn't fit would be scored without ever raising the score to
// beat.
pub inline fn Contest.may_fit(self, row: Row, cover: Cover) -> Bool {
  claim never panics

  @split_room >= max_split_bits or @region.block.split_bits(row.window(cover)) <= @split_room
}

// How many reaches to try along a row. Its windows that have a center all take the same bits, so
// that's all of them or none.
pub inline fn Contest.reaches_to_try(self, row: Row) -> Int {
  claim never panics
  claim result <= @region.block.reaches(row.axis)

  block = @region.block
  if @may_fit(row, :around(block.spans[row.axis].start, 0)) { block.reaches(row.axis) } else { 0 }
}

// Makes a cut the best, if it has a better score and it fits.
pub inline fn Contest.try_cut(
  edit self,
  axis: Axis,
  at: Coordinate,
  below: PackedTally,
  exposure: Count,
) {
  proved require @is_inside(:cut(axis, at), below) and @is_exposure_of(unpack(below), exposure)
  claim never panics

  proof inside_is_part(self, :cut(axis, at), below)
  if @better_score(unpack(below), exposure) is some(score) { @enter(:cut(axis, at), below, score) }
}

// Does the same for a window, and returns whether its score was better, even if it doesn't fit.
//
// This is apart from `try_cut` for speed. One function that took a Split would have each window
// built before its score is known, and nearly all of them lose.
pub inline fn Contest.try_window(
  edit self,
  row: Row,
  flat: FlatCover,
  inside: PackedTally,
  exposure: Count,
) -> Bool {
  proved require @is_inside(row.window(flat.cover()), inside)
    and @is_exposure_of(unpack(inside), exposure)
  claim never panics

  proof inside_is_part(self, row.window(flat.cover()), inside)
  score = @better_score(unpack(inside), exposure) else return false
  @enter(row.window(flat.cover()), inside, score)
  true
}

// The significance of a split with this inside, if it's the highest so far.
inline fn Contest.better_score(self, inside: Tally, exposure: Count) -> Priority? {
  proved require inside.count <= @region.tally.count and @is_exposure_of(inside, exposure)
  claim never panics
  claim if result is not none { 0 < inside.bins < @region.tally.bins }

  part = Sample { exposure, count: inside.count }
  pool = Sample { exposure: @exposure, count: @region.tally.count }
  if not (0 < inside.bins < @region.tally.bins and may_exceed(part, pool, @to_beat)) { return none }
  score = significance(part, pool)
  if score > @to_beat { score } else { none }
}

// Makes a split with a better score the best, if it fits.
fn Contest.enter(edit self, split: Split, packed: PackedTally, score: Priority) {
  proved require @is_inside(split, packed)
  proved require 0 < unpack(packed).bins < @region.tally.bins
  claim never panics

  inside = unpack(packed)
  bits = @region.block.split_bits(split) + overhead(@region.tally.count, inside.count)
  if bits > @room { return }

  @to_beat = score
  @best = Offer { split, inside, significance: score, bits }
}

// The sweep that a contest is about, and what its table was filled from.
pub spec data Truth { weights: Weights, counts: List<u32> }

// Whether the table's sum for any box unpacks to the tally of the region's bins in that box.
pub spec fn Truth.gives_tallies(self, region: Region) -> Bool {
  every box: Block {
    inside = box.within(@weights.detector, region.bins)
    count = sum_over(inside, @counts)
    @weights.sum(box) == inside.size * (1 << 48) + count
      and inside.size <= region.tally.bins
      and 0 <= count <= region.tally.count
  }
}

pub spec fn Contest.is_inside(self, split: Split, tally: PackedTally) -> Bool {
  @truth.weights.is_inside(@region.block, split, tally)
}

// Whether a split with bins on both sides has exposure on both sides too.
pub spec fn Contest.is_exposure_of(self, inside: Tally, exposure: Int) -> Bool {
  if 0 < inside.bins < @region.tally.bins { 0 < exposure < @exposure }
}

pub proof fn inside_is_part(contest: Contest, split: Split, tally: PackedTally) {
  require contest.is_inside(split, tally)
  claim unpack(tally).bins <= contest.region.tally.bins
    and unpack(tally).count <= contest.region.tally.count
}
