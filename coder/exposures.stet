// A table of running sums of one pool's exposures, which gives the exposure inside any split.
//
// It's only for a detector that has ratios, and it adds those up. A `Sums` does the adding, and
// what that calls a count is an exposure here.

part proofs/exposures

import ./detector { Coordinate, Detector, max_exposure }
import ./lists { sum_over }
import ./partition { Partition, Region, labeled }
import ./scale { Count }
import ./split { Axis, Block, Split, box_divides_bins }
import ./sums {
  FlatCover, PackedTally, Row, Sums, Weights, packs_bins, row_axis_of, unpack, weights_of, wrapped,
}

pub type Exposures { sums: Sums }

pub spec fn Exposures.has_room_for(self, detector: Detector) -> Bool {
  @sums.has_room_for(detector)
}

pub spec fn Exposures.weights(self) -> Weights { @sums.weights }

// Whether the table is filled for this block, with its rows along this axis.
pub spec fn Exposures.is_filled(self, block: Block, row_axis: Axis) -> Bool {
  @sums.is_filled() and @sums.block == block and @sums.row_axis() == row_axis
}

// Whether the table's sum for any box has the number of these bins in it, and an exposure of at
// least 1 for each. What's left of the whole exposure has at least 1 for each of the others.
pub spec fn gives_exposures(weights: Weights, bins: [Int], whole: Int) -> Bool {
  opaque

  every box: Block {
    size = box.within(weights.detector, bins).size
    size <= weights.sum(box) - size * (1 << 48) <= whole - (bins.size - size)
  }
}

// Whether this is what a table of these weights gives for the inside of one of a block's splits.
pub spec fn is_exposure_inside(
  weights: Weights,
  block: Block,
  split: Split,
  exposure: Int,
) -> Bool {
  block.allows(split) and exposure == wrapped(weights.sum(block.inside(split))) % (1 << 48)
}

pub fn Exposures.new(detector: Detector) -> Exposures {
  claim result.has_room_for(detector)

  Exposures { sums: Sums(detector) }
}

// Sums up a region, and returns its whole exposure.
pub inline fn Exposures.fill(edit self, partition: Partition, region: Region) -> Count {
  spec detector = partition.detector

  proved require @has_room_for(detector) and detector.ratios is not none and partition.has(region)
  proved require region.block.is_part_of(detector)
    and every bin in region.bins { region.block.has(detector, bin) }
  claim never panics
  claim @is_filled(region.block, row_axis_of(region.block))
  claim identical(@weights().detector, detector)
    and gives_exposures(@weights(), region.bins, result)

  ratios = partition.detector.ratios else never
  @sums.fill(partition.detector, region.block, ratios, partition.labels, region.label)
  proof weights_give_exposures(detector, ratios, partition.labels, region)
  exposure_in(@sums.total())
}

// The exposure below a cut of the block.
pub inline fn Exposures.below(self, axis: Axis, at: Coordinate) -> Count {
  proved require @sums.is_filled() and @sums.block.allows(:cut(axis, at))
  claim never panics
  claim is_exposure_inside(@weights(), @sums.block, :cut(axis, at), result)

  exposure_in(@sums.below(axis, at))
}

// Does what `Row.each_window` does for a row of the same region's counts, and also gives each
// window's exposure.
pub inline fn Exposures.each_window(
  edit self,
  row: Row,
  reaches: Int,
  visit: fn(FlatCover, PackedTally, Count),
) {
  proved require @sums.is_filled() and @sums.has_windows_of(row)

  total = @sums.fill_twin(row)
  twin = @sums.twin_of(row, total)
  row.each_window_beside(
    twin,
    reaches,
    (flat, inside, sum) => visit(flat, inside, exposure_in(sum)),
  )
}

fn exposure_in(sum: PackedTally) -> Count { unpack(sum).count }
