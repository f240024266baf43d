part of search

// Whether the table's sum for any box has the number of these bins in it, and an exposure of at
// least 1 for each. What's left of the whole exposure has at least 1 for each of the others.
spec fn gives_exposures(weights: Weights, bins: [Int], whole: Int) -> Bool {
  opaque

  every box: Block {
    size = box.within(weights.detector, bins).size
    size <= weights.sum(box) - size * (1 << 48) <= whole - (bins.size - size)
  }
}

spec fn has_exposures(contest: Contest, weights: Weights) -> Bool {
  identical(weights.detector, contest.truth.weights.detector)
    and contest.region.bins.size == contest.region.tally.bins
    and gives_exposures(weights, contest.region.bins, contest.exposure)
}

proof fn twin_is_exposure(
  contest: Contest,
  weights: Weights,
  split: Split,
  tally: PackedTally,
  twin: PackedTally,
) {
  require has_exposures(contest, weights)
  require contest.is_inside(split, tally), weights.is_inside(contest.region.block, split, twin)
  claim contest.is_exposure_of(unpack(tally), unpack(twin).count)

  box = contest.region.block.inside(split)
  size = box.within(weights.detector, contest.region.bins).size
  prove unpack(twin).count == weights.sum(box) - size * (1 << 48)
}

proof fn weights_give_exposures(detector: Detector, ratios: [u32], labels: [u32], region: Region) {
  spec weights = weights_of(detector, ratios, labels, region.label)
  spec whole = sum_over(region.bins, ratios)

  require ratios.size == detector.bins(), labels.size == detector.bins()
  require region.bins == labeled(labels, region.label)
  require every bin in region.bins {
    region.block.has(detector, bin) and 0 < ratios[bin] <= max_exposure
  }

  claim gives_exposures(weights, region.bins, whole)
  claim 0 <= whole < 1 << 48 and weights.sum(region.block) == region.bins.size * (1 << 48) + whole

  prove every box: Block {
    size = box.within(detector, region.bins).size
    size <= weights.sum(box) - size * (1 << 48) <= whole - (region.bins.size - size)
  } by {
    packs_bins(detector, box, weights, ratios, labels, region.label, labels.size)
    box_divides_bins(detector, box, region.bins, ratios)
    prove sum_over(box.within(detector, region.bins), ratios)
      >= box.within(detector, region.bins).size
    prove sum_over(box.outside(detector, region.bins), ratios)
      >= box.outside(detector, region.bins).size
  }

  packs_bins(detector, region.block, weights, ratios, labels, region.label, labels.size)
  filter_all(region.bins, bin => region.block.has(detector, bin))
}

proof fn weights_give_tallies(detector: Detector, counts: [u32], labels: [u32], region: Region) {
  spec truth = Truth { weights: weights_of(detector, counts, labels, region.label), counts }

  require counts.size == detector.bins(), labels.size == detector.bins()
  require region.bins == labeled(labels, region.label), region.is_true(detector, counts)

  claim truth.gives_tallies(region)

  prove every box: Block {
    inside = box.within(detector, region.bins)
    count = sum_over(inside, counts)
    truth.weights.sum(box) == inside.size * (1 << 48) + count
      and inside.size <= region.tally.bins
      and 0 <= count <= region.tally.count
  } by {
    packs_bins(detector, box, truth.weights, counts, labels, region.label, labels.size)
    box_divides_bins(detector, box, region.bins, counts)
  }
}

proof fn packs_bins(
  detector: Detector,
  box: Block,
  weights: Weights,
  counts: [u32],
  labels: [u32],
  label: u32,
  end: Int,
) {
  spec inside = box.within(
    detector,
    range_list(0, end).filter(bin => labels.get(bin) is some(each) and each == label),
  )

  require 0 <= end <= labels.size, counts.size == labels.size
  require every bin in 0..end {
    weights.at(bin) == if labels[bin] == label { (1 << 48) + counts[bin] } else { 0 }
  }

  claim range_list(0, end).sum(bin => if box.has(detector, bin) { weights.at(bin) } else { 0 })
    == inside.size * (1 << 48) + sum_over(inside, counts)

  decreases end

  if end > 0 {
    packs_bins(detector, box, weights, counts, labels, label, end - 1)
  }
}
