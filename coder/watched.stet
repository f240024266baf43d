// Lifts a watched bin out of the other bins.

import ./cost { overhead, pool_bits }
import ./detector { Detector }
import ./lists { filter_twice, rising_is_filter }
import ./noise { Tally }
import ./partition { Offer, Partition, Region, labeled }
import ./scale { Count, level_of }
import ./split { Block, box_divides_bins, max_lone_window_bits, whole, window_on }

// README.md promises that a watched bin adds no more than this to a packet. That covers its window,
// and the overhead of its pool.
pub const max_watched_bytes = 8
pub const max_watched_bits = 8 * max_watched_bytes

claim max_lone_window_bits + max_lone_overhead <= max_watched_bits

// That's a bit that marks the split, and the pool of the largest count that a bin can have. The
// pool that it leaves takes no more bits than it did before.
const max_lone_overhead = 1 + pool_bits(u32.max_value())

// Returns the split that lifts just this bin out of a region that spans the whole detector, however
// little it stands out. There's none if the bin isn't in the region, or is already alone there.
pub fn lone_offer(partition: Partition, counts: [u32], region: Region, bin: Size) -> Offer? {
  proved require bin < counts.size and counts.size == partition.labels.size
  proved require partition.has(region) and region.is_true(partition.detector, counts)
  proved require region.block == whole(partition.detector)
  claim never panics
  claim (result is none) == (not region.bins.has(bin) or region.bins == [bin])
  claim if result is some(offer) {
    offer.is_for(region, partition.detector, counts)
      and offer.split is :window(_)
      and offer.bits <= max_watched_bits
      and region.block.inside(offer.split).within(partition.detector, region.bins) == [bin]
  }

  if partition.labels[bin] != region.label or region.tally.bins < 2 { return none }

  split = window_on(partition.detector, bin)
  proof box_has_one_bin(
    partition.detector,
    region.block.inside(split),
    partition.labels,
    region.label,
    bin,
  )
  proof box_divides_bins(partition.detector, region.block.inside(split), region.bins, counts)
  proof one_bin_is_cheap(region.tally.count, counts[bin])
  inside = Tally { bins: 1, count: counts[bin] }
  bits = region.block.split_bits(split) + overhead(region.tally.count, inside.count)
  Offer { split, inside, significance: F64.infinity(), bits }
}

proof fn box_has_one_bin(detector: Detector, box: Block, labels: [u32], label: u32, bin: Int) {
  require 0 <= bin < labels.size, labels[bin] == label
  require every other in 0..labels.size { box.has(detector, other) == (other == bin) }
  claim box.within(detector, labeled(labels, label)) == [bin]

  filter_twice(
    range_list(0, labels.size),
    other => labels.get(other) is some(each) and each == label,
    other => box.has(detector, other),
    other => other == bin,
  )
  rising_is_filter([bin], labels.size, other => other == bin)
}

proof fn one_bin_is_cheap(count: Count, inside: u32) {
  require inside <= count
  claim overhead(count, inside) <= max_lone_overhead

  prove 1 + pool_bits(inside) <= max_lone_overhead
  prove level_of(count - inside) <= level_of(count)
}
