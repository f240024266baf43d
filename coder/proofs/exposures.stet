part of exposures

proof fn weights_give_exposures(detector: Detector, ratios: [u32], labels: [u32], region: Region) {
  spec weights = weights_of(detector, ratios, labels, region.label)
  spec whole = sum_over(region.bins, ratios)

  require ratios.size == detector.bins(), labels.size == detector.bins()
  require region.bins == labeled(labels, region.label)
  require every bin in region.bins {
    region.block.has(detector, bin) and 0 < ratios[bin] <= max_exposure
  }

  claim gives_exposures(weights, region.bins, whole)
  claim 0 <= whole < 1 << 48 and weights.sum(region.block) == region.bins.size * (1 << 48) + whole

  prove every box: Block {
    size = box.within(detector, region.bins).size
    size <= weights.sum(box) - size * (1 << 48) <= whole - (region.bins.size - size)
  } by {
    packs_bins(detector, box, weights, ratios, labels, region.label, labels.size)
    box_divides_bins(detector, box, region.bins, ratios)
    prove sum_over(box.within(detector, region.bins), ratios)
      >= box.within(detector, region.bins).size
    prove sum_over(box.outside(detector, region.bins), ratios)
      >= box.outside(detector, region.bins).size
  }

  packs_bins(detector, region.block, weights, ratios, labels, region.label, labels.size)
  filter_all(region.bins, bin => region.block.has(detector, bin))
}
