// Finds a pool's most significant split.

part proofs/search

import ./contest { Contest, Truth, inside_is_part }
import ./detector { Detector, max_exposure }
import ./lists { sum_over }
import ./losers { Losers }
import ./noise { Tally, noise_limit }
import ./partition { Offer, Partition, Region, labeled }
import ./split { Block, Cover, Split, box_divides_bins, whole }
import ./sums { PackedTally, Row, Sums, Weights, unpack, weights_of }

// The memory that a search needs. It holds nothing from one search to the next.
pub type Search {
  sigmas: F64,
  // If the detector has ratios, `exposures` sums them as if they were counts.
  sums: Sums,
  exposures: Sums?,
  losers: Losers,
}

pub spec fn Search.has_room_for(self, detector: Detector) -> Bool {
  @sums.has_room_for(detector)
    and @losers.has_room_for(detector.bins())
    and if @exposures is some(exposures) {
      exposures.has_room_for(detector)
    } else {
      detector.ratios is none
    }
}

pub fn Search.new(detector: Detector, sigmas: F64) -> Search {
  claim result.has_room_for(detector)

  Search {
    sigmas,
    sums: Sums(detector),
    exposures: if detector.ratios is none { none } else { Sums(detector) },
    losers: Losers(detector.bins()),
  }
}

// Returns the most significant of the region's splits that exceed noise and fit in `room` bits.
pub fn Search.best_offer(
  edit self,
  partition: Partition,
  counts: [u32],
  region: Region,
  room: Int,
) -> Offer? {
  proved require @has_room_for(partition.detector) and counts.size == partition.labels.size
  proved require partition.has(region) and region.is_true(partition.detector, counts)
  proved require 0 <= room <= 1 << 60
  claim never panics
  claim @has_room_for(partition.detector)
  claim if result is some(offer) {
    offer.is_for(region, partition.detector, counts) and offer.bits <= room
  }

  if region.tally.bins < 2 or region.tally.count == 0 { return none }

  @sums.fill(partition.detector, region.block, counts, partition.labels, region.label)
  proof weights_give_tallies(partition.detector, counts, partition.labels, region)
  limit = noise_limit(region.tally.bins, region.dead_bins, @sigmas)
  spec truth = Truth { weights: @sums.weights, counts }
  if partition.detector.ratios is some(ratios) and edit @exposures is some(exposures) {
    exposures.fill(partition.detector, region.block, ratios, partition.labels, region.label)
    proof weights_give_exposures(partition.detector, ratios, partition.labels, region)
    var contest = Contest(region, unpack(exposures.total()).count, room, limit, proof_only(truth))
    try_by_exposure(edit @sums, edit exposures, edit contest)
    return contest.best
  }

  var contest = Contest(region, region.tally.bins, room, limit, proof_only(truth))
  @sums.each_cut((axis, at, below) => {
    contest.consider(:cut(axis, at), below, unpack(below).bins)
  })

  @losers.clear(region.tally.bins)
  try_windows(edit @sums, edit @losers, edit contest)
  contest.best
}

// Tries the same splits in the same order, where the bins' exposures differ. Two windows with as
// many bins needn't then expect as many counts, so `Losers` can't rule any out.
inline fn try_by_exposure(edit sums: Sums, edit exposures: Sums, edit contest: Contest) {
  proved require sums.is_filled() and sums.block == contest.region.block
  proved require exposures.is_filled()
    and exposures.block == sums.block
    and exposures.row_axis() == sums.row_axis()
  proved require identical(sums.weights, contest.truth.weights)
    and has_exposures(contest, exposures.weights)
  claim never panics

  sums.each_cut((axis, at, below) => {
    twin = exposures.below(axis, at)
    proof twin_is_exposure(contest, exposures.weights, :cut(axis, at), below, twin)
    contest.consider(:cut(axis, at), below, unpack(twin).count)
  })

  sums.each_row(row => try_row_by_exposure(row, edit exposures, edit contest))
}

inline fn try_row_by_exposure(row: Row, edit exposures: Sums, edit contest: Contest) {
  proved require row.is_of(contest.truth.weights, contest.region.block)
  proved require exposures.is_filled() and exposures.block == contest.region.block
  proved require exposures.row_axis() == row.axis and has_exposures(contest, exposures.weights)
  claim never panics
  claim exposures.is_filled()

  if not contest.may_fit(row, :all) { return }
  prove contest.is_inside(row.window(:all), row.total)
  total = exposures.fill_twin(row)
  twin = exposures.twin_of(row, total)
  prove twin.window(:all) == row.window(:all)
  proof twin_is_exposure(contest, exposures.weights, row.window(:all), row.total, twin.total)
  contest.consider(row.window(:all), row.total, unpack(twin.total).count)

  block = contest.region.block
  if not contest.may_fit(row, :around(block.spans[row.axis].start, 0)) { return }
  for reach in 0..block.reaches(row.axis) {
    row.each_center(reach, (center, inside) => {
      exposed = twin.around(center, reach)
      spec window = row.window(:around(center, reach))
      prove inside == row.tally(:around(center, reach))
        and twin.window(:around(center, reach)) == window
      proof inside_is_part(contest, window, inside)
      proof twin_is_exposure(contest, exposures.weights, window, inside, exposed)

      // `consider` would build each window before its score is known, which is slow.
      score = contest.better_score(unpack(inside), unpack(exposed).count) else return
      contest.enter(row.window(:around(center, reach)), inside, score)
    })
  }
}

inline fn try_windows(edit sums: Sums, edit losers: Losers, edit contest: Contest) {
  // What lost in another pool could win in this one.
  proved require losers.is_clear_for(contest.region.tally.bins)
  proved require contest.exposure == contest.region.tally.bins
  proved require sums.is_filled() and sums.block == contest.region.block
  proved require identical(sums.weights, contest.truth.weights)
  claim never panics

  sums.each_row(row => try_row(row, edit losers, edit contest))
}

inline fn try_row(row: Row, edit losers: Losers, edit contest: Contest) {
  proved require row.is_of(contest.truth.weights, contest.region.block)
  proved require losers.has_room_for(contest.region.tally.bins)
  proved require contest.exposure == contest.region.tally.bins
  claim never panics

  if not contest.may_fit(row, :all) { return }
  prove contest.is_inside(row.window(:all), row.total)
  proof inside_is_part(contest, row.window(:all), row.total)
  if not losers.has(row.total) { try_window(row, :all, row.total, edit losers, edit contest) }

  // The row's other windows all take the same bits.
  block = contest.region.block
  if not contest.may_fit(row, :around(block.spans[row.axis].start, 0)) { return }
  for reach in 0..block.reaches(row.axis) {
    row.each_center(reach, (center, inside) => {
      prove inside == row.tally(:around(center, reach))
      proof inside_is_part(contest, row.window(:around(center, reach)), inside)
      if losers.has(inside) { return }
      try_window(row, :around(center, reach), inside, edit losers, edit contest)
    })
  }
}

inline fn try_window(
  row: Row,
  cover: Cover,
  inside: PackedTally,
  edit losers: Losers,
  edit contest: Contest,
) {
  proved require contest.is_inside(row.window(cover), inside)
  proved require losers.has_room_for(contest.region.tally.bins)
  proved require contest.exposure == contest.region.tally.bins
  claim never panics

  proof inside_is_part(contest, row.window(cover), inside)
  if contest.better_score(unpack(inside), unpack(inside).bins) is some(score) {
    contest.enter(row.window(cover), inside, score)
  } else {
    losers.add(inside)
  }
}
