part of search

// The sweep that a contest is about, and what its table was filled from.
spec data Truth { weights: Weights, counts: List<u32> }

// Whether the table's sum for any box unpacks to the tally of the region's bins in that box.
spec fn Truth.gives_tallies(self, region: Region) -> Bool {
  every box: Block {
    inside = box.within(@weights.detector, region.bins)
    count = sum_over(inside, @counts)
    @weights.sum(box) == inside.size * (1 << 48) + count
      and inside.size <= region.tally.bins
      and 0 <= count <= region.tally.count
  }
}

spec fn Contest.is_inside(self, split: Split, tally: PackedTally) -> Bool {
  @truth.weights.is_inside(@region.block, split, tally)
}

proof fn inside_is_part(contest: Contest, split: Split, tally: PackedTally) {
  require contest.is_inside(split, tally)
  claim unpack(tally).bins <= contest.region.tally.bins
    and unpack(tally).count <= contest.region.tally.count
}

// Whether a split with bins on both sides has exposure on both sides too.
spec fn Contest.is_exposure_of(self, inside: Tally, exposure: Int) -> Bool {
  if 0 < inside.bins < @region.tally.bins { 0 < exposure < @exposure }
}

// Whether the table's sum for any box has the number of these bins in it, and an exposure of at
// least 1 for each. What's left of the whole exposure has at least 1 for each of the others.
spec fn gives_exposures(weights: Weights, bins: [Int], whole: Int) -> Bool {
  opaque

  every box: Block {
    size = box.within(weights.detector, bins).size
    size <= weights.sum(box) - size * (1 << 48) <= whole - (bins.size - size)
  }
}

spec fn Contest.has_exposures(self, weights: Weights) -> Bool {
  identical(weights.detector, @truth.weights.detector)
    and @region.bins.size == @region.tally.bins
    and gives_exposures(weights, @region.bins, @exposure)
}

proof fn twin_is_exposure(
  contest: Contest,
  weights: Weights,
  split: Split,
  tally: PackedTally,
  twin: PackedTally,
) {
  require contest.has_exposures(weights)
  require contest.is_inside(split, tally), weights.is_inside(contest.region.block, split, twin)
  claim contest.is_exposure_of(unpack(tally), unpack(twin).count)

  box = contest.region.block.inside(split)
  size = box.within(weights.detector, contest.region.bins).size
  prove unpack(twin).count == weights.sum(box) - size * (1 << 48)
}

proof fn weights_give_exposures(detector: Detector, ratios: [u32], labels: [u32], region: Region) {
  spec weights = weights_of(detector, ratios, labels, region.label)
  spec whole = sum_over(region.bins, ratios)

  require ratios.size == detector.bins(), labels.size == detector.bins()
  require region.bins == labeled(labels, region.label)
  require every bin in region.bins {
    region.block.has(detector, bin) and 0 < ratios[bin] <= max_exposure
  }

  claim gives_exposures(weights, region.bins, whole)
  claim 0 <= whole < 1 << 48 and weights.sum(region.block) == region.bins.size * (1 << 48) + whole

  prove every box: Block {
    size = box.within(detector, region.bins).size
    size <= weights.sum(box) - size * (1 << 48) <= whole - (region.bins.size - size)
  } by {
    packs_bins(detector, box, weights, ratios, labels, region.label, labels.size)
    box_divides_bins(detector, box, region.bins, ratios)
    prove sum_over(box.within(detector, region.bins), ratios)
      >= box.within(detector, region.bins).size
    prove sum_over(box.outside(detector, region.bins), ratios)
      >= box.outside(detector, region.bins).size
  }

  packs_bins(detector, region.block, weights, ratios, labels, region.label, labels.size)
  filter_all(region.bins, bin => region.block.has(detector, bin))
}

proof fn weights_give_tallies(detector: Detector, counts: [u32], labels: [u32], region: Region) {
  spec truth = Truth { weights: weights_of(detector, counts, labels, region.label), counts }

  require counts.size == detector.bins(), labels.size == detector.bins()
  require region.bins == labeled(labels, region.label), region.is_true(detector, counts)

  claim truth.gives_tallies(region)

  prove every box: Block {
    inside = box.within(detector, region.bins)
    count = sum_over(inside, counts)
    truth.weights.sum(box) == inside.size * (1 << 48) + count
      and inside.size <= region.tally.bins
      and 0 <= count <= region.tally.count
  } by {
    packs_bins(detector, box, truth.weights, counts, labels, region.label, labels.size)
    box_divides_bins(detector, box, region.bins, counts)
  }
}

proof fn packs_bins(
  detector: Detector,
  box: Block,
  weights: Weights,
  counts: [u32],
  labels: [u32],
  label: u32,
  end: Int,
) {
  spec inside = box.within(
    detector,
    range_list(0, end).filter(bin => labels.get(bin) is some(each) and each == label),
  )

  require 0 <= end <= labels.size, counts.size == labels.size
  require every bin in 0..end {
    weights.at(bin) == if labels[bin] == label { (1 << 48) + counts[bin] } else { 0 }
  }

  claim range_list(0, end).sum(bin => if box.has(detector, bin) { weights.at(bin) } else { 0 })
    == inside.size * (1 << 48) + sum_over(inside, counts)

  decreases end

  if end > 0 {
    packs_bins(detector, box, weights, counts, labels, label, end - 1)
  }
}
