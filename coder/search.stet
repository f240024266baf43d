// Finds a pool's most significant split.

part proofs/search

import ./contest { Contest, Truth, inside_is_part }
import ./cost { max_packet_bits }
import ./detector { Coordinate, Detector }
import ./exposures { Exposures, gives_exposures, is_exposure_inside }
import ./lists { sum_over }
import ./losers { Losers }
import ./noise { Tally, noise_limit }
import ./partition { Offer, Partition, Region, labeled }
import ./scale { Count }
import ./split { Axis, Block, Cover, Split, box_divides_bins }
import ./sums { PackedTally, Row, Sums, Weights, packs_bins, row_axis_of, unpack, weights_of }

// The memory that a search needs. It holds nothing from one search to the next.
pub type Search {
  sigmas: F64,
  counts: Sums,
  // This is none if the live bins' exposures are equal.
  exposures: Exposures?,
  losers: Losers,
}

pub spec fn Search.has_room_for(self, detector: Detector) -> Bool {
  @counts.has_room_for(detector)
    and @losers.has_room_for(detector.bins())
    and (@exposures is none) == (detector.ratios is none)
    and if @exposures is some(exposures) { exposures.has_room_for(detector) }
}

pub fn Search.new(detector: Detector, sigmas: F64) -> Search {
  claim result.has_room_for(detector)

  Search {
    sigmas,
    counts: Sums(detector),
    exposures: if detector.ratios is none { none } else { Exposures(detector) },
    losers: Losers(detector.bins()),
  }
}

// Returns the most significant of the region's splits that exceed noise and fit in `room` bits. Of
// equal ones, that's the first that's tried.
pub fn Search.best_offer(
  edit self,
  partition: Partition,
  counts: [u32],
  region: Region,
  room: Int,
) -> Offer? {
  spec detector = partition.detector

  proved require @has_room_for(detector) and counts.size == detector.bins()
  proved require partition.has(region) and region.is_true(detector, counts)
  proved require 0 <= room <= max_packet_bits
  claim never panics
  claim @has_room_for(detector)
  claim if result is some(offer) {
    offer.is_for(region, detector, counts) and offer.bits <= room
  }

  if region.tally.bins < 2 or region.tally.count == 0 { return none }

  @counts.fill(partition.detector, region.block, counts, partition.labels, region.label)
  proof weights_give_tallies(detector, counts, partition.labels, region)
  exposure: Count = if edit @exposures is some(exposures) {
    exposures.fill(partition, region)
  } else {
    @losers.clear(region.tally.bins)
    region.tally.bins
  }

  limit = noise_limit(region.tally.bins, region.dead_bins, @sigmas)
  spec truth = Truth { weights: @counts.weights, counts }
  var contest = Contest(region, exposure, room, limit, proof_only(truth))
  if edit @exposures is some(exposures) {
    try_by_exposure(edit @counts, edit exposures, edit contest)
  } else {
    try_by_bins(edit @counts, edit @losers, edit contest)
  }

  contest.best
}

// With equal exposures, a part's exposure is its number of bins, and a lookup rules out nearly
// every window. This isn't inline, since its loops run a few percent slower in `best_offer`.
fn try_by_bins(edit counts: Sums, edit losers: Losers, edit contest: Contest) {
  // What lost in another pool could win in this one.
  proved require losers.is_clear_for(contest.region.tally.bins)
  proved require has_counts(contest, counts) and contest.exposure == contest.region.tally.bins
  claim never panics

  try_cuts(counts, edit contest, (_, _, below) => unpack(below).bins)
  counts.each_row(row => try_row_by_bins(row, edit losers, edit contest))
}

inline fn try_row_by_bins(row: Row, edit losers: Losers, edit contest: Contest) {
  proved require row.is_of(contest.truth.weights, contest.region.block)
  proved require losers.has_room_for(contest.region.tally.bins)
  proved require contest.exposure == contest.region.tally.bins
  claim never panics

  if not contest.may_fit(row, :all) { return }
  row.each_window(contest.reaches_to_try(row), (flat, inside) => {
    prove inside == row.tally(flat.cover())
    proof inside_is_part(contest, row.window(flat.cover()), inside)
    if losers.has(inside) { return }
    if not contest.try_window(row, flat, inside, unpack(inside).bins) { losers.add(inside) }
  })
}

// Tries the same splits in the same order, where the bins' exposures differ. Two windows with as
// many bins needn't then expect as many counts, so `Losers` can't rule any out.
//
// This is apart from `try_by_bins` for speed, so that neither has a test for exposures in its
// loops.
inline fn try_by_exposure(edit counts: Sums, edit exposures: Exposures, edit contest: Contest) {
  proved require has_counts(contest, counts) and has_exposures(contest, exposures)
  claim never panics

  spec (weights, start) = (exposures.weights(), contest)
  try_cuts(counts, edit contest, (axis, at, below) => {
    exposure = exposures.below(axis, at)
    proof exposure_is_part(start, weights, :cut(axis, at), below, exposure)
    exposure
  })

  counts.each_row(row => try_row_by_exposure(row, edit exposures, edit contest))
}

inline fn try_row_by_exposure(row: Row, edit exposures: Exposures, edit contest: Contest) {
  proved require row.is_of(contest.truth.weights, contest.region.block)
  proved require row.axis == row_axis_of(contest.region.block) and has_exposures(contest, exposures)
  claim never panics
  claim has_exposures(contest, exposures)

  if not contest.may_fit(row, :all) { return }
  spec weights = exposures.weights()
  exposures.each_window(row, contest.reaches_to_try(row), (flat, inside, exposure) => {
    prove inside == row.tally(flat.cover())
    prove is_exposure_inside(weights, contest.region.block, row.window(flat.cover()), exposure)
    proof exposure_is_part(contest, weights, row.window(flat.cover()), inside, exposure)
    _ = contest.try_window(row, flat, inside, exposure)
  })
}

inline fn try_cuts(
  counts: Sums,
  edit contest: Contest,
  exposure_below: fn(Axis, Coordinate, PackedTally) -> Count,
) {
  proved require has_counts(contest, counts)

  counts.each_cut((axis, at, below) => {
    contest.try_cut(axis, at, below, exposure_below(axis, at, below))
  })
}
