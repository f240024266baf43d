// Scores the splits of one pool, and keeps the most significant that exceeds noise and fits.

import ./cost { least_overhead, overhead }
import ./lists { sum_over }
import ./noise { Sample, Tally, may_exceed, significance }
import ./partition { Offer, Region }
import ./queue { Priority }
import ./scale { Count }
import ./split { Block, Cover, Split, max_split_bits }
import ./sums { PackedTally, Row, Weights, unpack }

pub type Contest {
  pub readonly region: Region,
  // The sum of the region's ratios, or its number of bins if the detector has none.
  pub readonly exposure: Count,
  pub readonly room: Int,
  // The most that the room can leave for the split itself, however the count is divided.
  split_room: Int,
  to_beat: F64,
  pub readonly best: Offer? = none,
  pub readonly truth: ProofOnly<Truth>,
}
  claim @truth.gives_tallies(@region)
  claim if @best is some(offer) {
    offer.is_for(@region, @truth.weights.detector, @truth.counts) and offer.bits <= @room
  }

pub fn Contest.new(
  region: Region,
  exposure: Count,
  room: Int,
  to_beat: F64,
  truth: ProofOnly<Truth>,
) -> Contest {
  proved require truth.gives_tallies(region)

  Contest {
    region,
    exposure,
    room,
    split_room: room - least_overhead(region.tally.count),
    to_beat,
    truth,
  }
}

// False only if the window can't fit, whatever it holds. As the packet fills, most pools are
// searched again, and a window that doesn't fit would be scored without ever raising the score to
// beat.
pub inline fn Contest.may_fit(self, row: Row, cover: Cover) -> Bool {
  claim never panics

  @split_room >= max_split_bits or @region.block.split_bits(row.window(cover)) <= @split_room
}

// Makes a split the best, if it has a better score and it fits.
pub inline fn Contest.consider(edit self, split: Split, inside: PackedTally, exposure: Count) {
  proved require @is_inside(split, inside) and @is_exposure_of(unpack(inside), exposure)
  claim never panics

  proof inside_is_part(self, split, inside)
  if @better_score(unpack(inside), exposure) is some(score) { @enter(split, inside, score) }
}

// The significance of a split with this inside, if it's the highest so far.
pub inline fn Contest.better_score(self, inside: Tally, exposure: Count) -> Priority? {
  proved require inside.count <= @region.tally.count and @is_exposure_of(inside, exposure)
  claim never panics
  claim if result is not none { 0 < inside.bins < @region.tally.bins }

  part = Sample { exposure, count: inside.count }
  pool = Sample { exposure: @exposure, count: @region.tally.count }
  if not (0 < inside.bins < @region.tally.bins and may_exceed(part, pool, @to_beat)) { return none }
  score = significance(part, pool)
  if score > @to_beat { score } else { none }
}

// Makes a split with a better score the best, if it fits.
pub fn Contest.enter(edit self, split: Split, packed: PackedTally, score: Priority) {
  proved require @is_inside(split, packed)
  proved require 0 < unpack(packed).bins < @region.tally.bins
  claim never panics

  inside = unpack(packed)
  bits = @region.block.split_bits(split) + overhead(@region.tally.count, inside.count)
  if bits > @room { return }

  @to_beat = score
  @best = Offer { split, inside, significance: score, bits }
}

// The sweep that a contest is about, and what its table was filled from.
pub spec data Truth { weights: Weights, counts: List<u32> }

// Whether the table's sum for any box unpacks to the tally of the region's bins in that box.
pub spec fn Truth.gives_tallies(self, region: Region) -> Bool {
  every box: Block {
    inside = box.within(@weights.detector, region.bins)
    count = sum_over(inside, @counts)
    @weights.sum(box) == inside.size * (1 << 48) + count
      and inside.size <= region.tally.bins
      and 0 <= count <= region.tally.count
  }
}

pub spec fn Contest.is_inside(self, split: Split, tally: PackedTally) -> Bool {
  @truth.weights.is_inside(@region.block, split, tally)
}

// Whether a split with bins on both sides has exposure on both sides too.
pub spec fn Contest.is_exposure_of(self, inside: Tally, exposure: Int) -> Bool {
  if 0 < inside.bins < @region.tally.bins { 0 < exposure < @exposure }
}

pub proof fn inside_is_part(contest: Contest, split: Split, tally: PackedTally) {
  require contest.is_inside(split, tally)
  claim unpack(tally).bins <= contest.region.tally.bins
    and unpack(tally).count <= contest.region.tally.count
}
