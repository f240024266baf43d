part of search

// Whether the table has the counts of the contest's region.
spec fn has_counts(contest: Contest, counts: Sums) -> Bool {
  counts.is_filled()
    and counts.block == contest.region.block
    and counts.row_axis() == row_axis_of(counts.block)
    and identical(counts.weights, contest.truth.weights)
}

// Whether the table has the exposures of the contest's region.
spec fn has_exposures(contest: Contest, exposures: Exposures) -> Bool {
  exposures.is_filled(contest.region.block, row_axis_of(contest.region.block))
    and weighs_exposures(contest, exposures.weights())
}

spec fn weighs_exposures(contest: Contest, weights: Weights) -> Bool {
  identical(weights.detector, contest.truth.weights.detector)
    and contest.region.bins.size == contest.region.tally.bins
    and gives_exposures(weights, contest.region.bins, contest.exposure)
}

proof fn exposure_is_part(
  contest: Contest,
  weights: Weights,
  split: Split,
  tally: PackedTally,
  exposure: Int,
) {
  require weighs_exposures(contest, weights), contest.is_inside(split, tally)
  require is_exposure_inside(weights, contest.region.block, split, exposure)
  claim contest.is_exposure_of(unpack(tally), exposure)

  box = contest.region.block.inside(split)
  size = box.within(weights.detector, contest.region.bins).size
  prove exposure == weights.sum(box) - size * (1 << 48)
}

proof fn weights_give_tallies(detector: Detector, counts: [u32], labels: [u32], region: Region) {
  spec truth = Truth { weights: weights_of(detector, counts, labels, region.label), counts }

  require counts.size == detector.bins(), labels.size == detector.bins()
  require region.bins == labeled(labels, region.label), region.is_true(detector, counts)

  claim truth.gives_tallies(region)

  prove every box: Block {
    inside = box.within(detector, region.bins)
    count = sum_over(inside, counts)
    truth.weights.sum(box) == inside.size * (1 << 48) + count
      and inside.size <= region.tally.bins
      and 0 <= count <= region.tally.count
  } by {
    packs_bins(detector, box, truth.weights, counts, labels, region.label, labels.size)
    box_divides_bins(detector, box, region.bins, counts)
  }
}
