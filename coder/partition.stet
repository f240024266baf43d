// Keeps track of which pool each bin is in, while a sweep is encoded.

part proofs/partition

import ./cost { overhead }
import ./detector { Detector, bins_have_places }
import ./lists { filter_twice, sum_over }
import ./noise { Tally }
import ./queue { Priority }
import ./scale { Count }
import ./split { Block, Split, box_divides_bins, split_covers_block, whole }

// A pool while it's being encoded. Its bins are those with its label, which are all in its block.
// `dead_bins` is how many of the block's bins are dead.
pub data Region {
  label: u32,
  block: Block,
  tally: Tally,
  dead_bins: Size,
  bins: ProofOnly<List<Int>>,
}

// The dead bins in a part of the region's block. Counting them is slow, and seldom needed.
fn Region.dead_bins_in(self, box: Block, detector: Detector) -> Size {
  proved require box.is_part_of(detector)
  claim never panics

  if @dead_bins == 0 or box == @block { @dead_bins } else { box.dead_count(detector) }
}

// Whether the region's bins are in its block, and its tally is theirs.
pub spec fn Region.is_true(self, detector: Detector, counts: [u32]) -> Bool {
  @block.is_part_of(detector)
    and (every bin in @bins { @block.has(detector, bin) })
    and is_tally_of(@tally, @bins, counts)
    and @tally.bins > 0
}

pub spec fn is_tally_of(tally: Tally, bins: [Int], counts: [u32]) -> Bool {
  tally.bins == bins.size and tally.count == sum_over(bins, counts)
}

// A split that a region could take, and the bits that it would add to the packet.
pub data Offer { split: Split, inside: Tally, significance: Priority, bits: Int }

// Whether the offer has the true tally and cost of a split that leaves bins on both sides.
pub spec fn Offer.is_for(self, region: Region, detector: Detector, counts: [u32]) -> Bool {
  region.block.allows(@split)
    and is_tally_of(@inside, region.block.inside(@split).within(detector, region.bins), counts)
    and 0 < @inside.bins < region.tally.bins
    and @inside.count <= region.tally.count
    and @bits == region.block.split_bits(@split) + overhead(region.tally.count, @inside.count)
}

const dead_label = u32.max_value()

// Each live bin has the label of its region.
pub type Partition {
  pub readonly detector: Detector,
  pub readonly labels: List<u32>,
  next_label: u32 = 0,
}
  claim @labels.size == @detector.bins()
  claim every bin, label in @labels { label == dead_label or @detector.is_live(bin) }

// Whether the region's bins are just those that have its label.
pub spec fn Partition.has(self, region: Region) -> Bool {
  region.label < @next_label and region.bins == labeled(@labels, region.label)
}

// Whether the labels in use are the first `count`.
pub spec fn Partition.has_regions(self, count: Int) -> Bool {
  @next_label == count and every label in @labels { label < count or label == dead_label }
}

pub spec fn labeled(labels: [u32], label: Int) -> [Int] {
  range_list(0, labels.size).filter(bin => labels.get(bin) is some(each) and each == label)
}

pub fn Partition.new(take detector: Detector) -> Partition {
  claim identical(result.detector, old detector)

  Partition { labels: List.filled(detector.bins(), dead_label), detector }
}

// Puts all the live bins in one region. Returns it, and the sum of what the dead bins reported.
pub fn Partition.start(edit self, counts: [u32]) -> (Region, Count) {
  require counts.size == @labels.size
  claim never panics
  claim @has_regions(1) and @has(result.0) and result.0.is_true(@detector, counts)
  claim result.0.block == whole(@detector) and result.0.bins == @detector.live_bins()
  claim result.1 == sum_over(@detector.dead_bins(), counts)

  var live = Tally {}, dead_total: Count = 0
  for bin, is_dead in @detector.is_dead {
    invariant every each in 0..bin {
      @labels[each] == if @detector.is_dead[each] { dead_label } else { 0 }
    }

    invariant is_tally_of(live, range_list(0, bin).filter(each => @detector.is_live(each)), counts)
    invariant dead_total
      == sum_over(range_list(0, bin).filter(each => not @detector.is_live(each)), counts)
    invariant live.bins <= bin and live.count + dead_total <= bin * u32.max_value()

    @labels[bin] = if is_dead { dead_label } else { 0 }
    if is_dead {
      dead_total += counts[bin]
    } else {
      live.add(Tally { bins: 1, count: counts[bin] })
    }
  }

  @next_label = 1
  proof bins_have_places(@detector)
  (
    Region {
      label: 0,
      block: whole(@detector),
      tally: live,
      dead_bins: @detector.bins() - live.bins,
      bins: proof_only(@detector.live_bins()),
    },
    dead_total,
  )
}

// Carries out a split, and returns the inside and the rest.
pub fn Partition.divide(
  edit self,
  counts: ProofOnly<List<u32>>,
  region: Region,
  offer: Offer,
) -> (Region, Region) {
  spec used = old @next_label

  proved require @has_regions(used) and used < @detector.bins() and @has(region)
  proved require region.is_true(@detector, counts) and offer.is_for(region, @detector, counts)
  claim never panics
  claim @has_regions(used + 1) and @has(result.0) and @has(result.1)
  claim result.0.is_true(@detector, counts) and result.1.is_true(@detector, counts)
  claim result.0.label == used and result.1.label == region.label
  claim result.0.block == region.block.inside(offer.split)
    and result.1.block == region.block.rest(offer.split)
  claim result.0.bins == result.0.block.within(@detector, region.bins)
    and result.0.tally == offer.inside
  claim result.1.bins == result.0.block.outside(@detector, region.bins)
  claim result.1.tally.count == region.tally.count - offer.inside.count
  claim every other: Region {
    if (old self).has(other) and other.label != region.label { @has(other) }
  }

  box = region.block.inside(offer.split)
  inside = Region {
    label: @next_label,
    block: box,
    tally: offer.inside,
    dead_bins: region.dead_bins_in(box, @detector),
    bins: proof_only(box.within(@detector, region.bins)),
  }

  @next_label += 1
  for (start, end) in box.rows(@detector) {
    invariant _rest.block == box and identical(_rest.detector, @detector)
    invariant has_relabeled(
      @detector,
      box,
      _rest.position(),
      old @labels,
      @labels,
      region.label,
      inside.label,
    )
    decreases @detector.bins() - _rest.position()

    for bin in start..end {
      invariant has_relabeled(@detector, box, bin, old @labels, @labels, region.label, inside.label)

      @labels[bin] = if @labels[bin] == region.label { inside.label } else { @labels[bin] }
    }
  }

  proof relabels(@detector, box, old @labels, @labels, region.label, inside.label)
  proof split_covers_block(@detector, region.block, offer.split)
  proof box_divides_bins(@detector, box, region.bins, counts)
  rest = Region {
    label: region.label,
    block: region.block.rest(offer.split),
    tally: region.tally.without(offer.inside),
    dead_bins: region.dead_bins_in(region.block.rest(offer.split), @detector),
    bins: proof_only(box.outside(@detector, region.bins)),
  }

  (inside, rest)
}
