// A table of running sums over one pool's block, which gives the tally of any split in a few steps.

part proofs/sums

import ./detector { Coordinate, Detector, place_has_bin }
import ./lists { sum_over }
import ./noise { Tally }
import ./split { Axis, Block, Cover, Reach, Span, Split, longest_reach, whole }

// A Tally in one word, with its bins above its count, so that one subtraction serves for both. All
// 2^16 bins of the largest detector wrap around to none, which is harmless as neither is a split.
pub type PackedTally = u64

const one_bin = u64(1) << 48

pub fn pack_bin(count: u32) -> PackedTally { one_bin | u64(count) }

pub fn unpack(packed: PackedTally) -> Tally {
  Tally { bins: Int(packed / one_bin), count: Int(packed % one_bin) }
}

// Each bin's PackedTally if it's in the pool, and otherwise 0.
pub spec data Weights { detector: Detector, of_bin: List<Int> }

pub spec fn weights_of(detector: Detector, counts: [u32], labels: [u32], label: u32) -> Weights {
  opaque

  require counts.size == labels.size
  claim identical(result.detector, detector)
  claim every bin in 0..counts.size {
    result.at(bin) == if labels[bin] == label { (1 << 48) + counts[bin] } else { 0 }
  }

  of_bin = range_list(0, counts.size)
    .map(bin => if labels[bin] == label { (1 << 48) + counts[bin] } else { 0 })
  Weights { detector, of_bin }
}

pub spec fn Weights.at(self, bin: Int) -> Int { @of_bin.get(bin) else 0 }

// The exact sum of a box's weights. The table has it modulo 2^64.
pub spec fn Weights.sum(self, box: Block) -> Int {
  opaque

  range_list(0, @detector.bins()).sum(bin => if box.has(@detector, bin) { @at(bin) } else { 0 })
}

// Whether this is what the table gives for the inside of one of a block's splits.
pub spec fn Weights.is_inside(self, block: Block, split: Split, tally: PackedTally) -> Bool {
  block.allows(split) and tally == wrapped(@sum(block.inside(split)))
}

pub spec fn wrapped(sum: Int) -> Int { sum.floor_mod(1 << 64) }

pub type Sums {
  pub readonly block: Block,
  // The block's axes, from the slowest in the table to the fastest.
  axes: [Axis; 3] = [0, 1, 2],
  // A cell for each corner of a bin, with the pool's bins that are below it on every axis.
  cells: List<PackedTally>,
  // Running sums along the fastest axis, for one cover of each of the others. Its ends are
  // repeated, so that a window stops at the block's edges without a test.
  row: List<PackedTally>,
  pub readonly weights: ProofOnly<Weights>,
}
  claim @row.size > longest_reach and every at in 0..longest_reach { @row[at] == 0 }

pub spec fn Sums.has_room_for(self, detector: Detector) -> Bool {
  longest_axis = max(detector.energies, max(detector.azimuths, detector.elevations))
  @cells.size == (detector.energies + 1) * (detector.azimuths + 1) * (detector.elevations + 1)
    and @row.size == longest_axis + 1 + 2 * longest_reach
}

// Whether the table has the running sums of its weights, over its block.
pub spec fn Sums.is_filled(self) -> Bool {
  grid = @grid()
  @has_room_for(@weights.detector) and grid.is_valid() and grid.is_in(@cells, grid.end())
}

// Every table of a block has its rows along this axis, so two of them agree on their rows.
pub spec fn row_axis_of(block: Block) -> Axis { longest_last(block)[2] }

// The axis that the table's rows run along.
pub spec fn Sums.row_axis(self) -> Axis { @axes[2] }

// Whether this table has a row with the same windows.
pub spec fn Sums.has_windows_of(self, row: Row) -> Bool {
  row.axis == @row_axis()
    and row.span == @block.spans[row.axis]
    and @block.allows_cover(@axes[0], row.covers[@axes[0]])
    and @block.allows_cover(@axes[1], row.covers[@axes[1]])
}

// Whether that row is the last that was summed, and has this total.
pub spec fn Sums.holds_twin(self, row: Row, total: PackedTally) -> Bool {
  if not @has_windows_of(row) { return false }
  grid = @grid()
  (first, second) = (row.covers[@axes[0]], row.covers[@axes[1]])
  grid.has_row(grid.span(0).part(first), grid.span(1).part(second), @row, total)
}

pub fn Sums.new(detector: Detector) -> Sums {
  claim result.has_room_for(detector)

  corners = (detector.energies + 1) * (detector.azimuths + 1) * (detector.elevations + 1)
  longest_axis = max(detector.energies, max(detector.azimuths, detector.elevations))
  Sums {
    block: whole(detector),
    cells: List.filled(corners, u64(0)),
    row: List.filled(longest_axis + 1 + 2 * longest_reach, u64(0)),
    weights: proof_only(Weights { detector, of_bin: [] }),
  }
}

// Sums up a pool, which is the bins that have this label.
pub inline fn Sums.fill(
  edit self,
  detector: Detector,
  block: Block,
  counts: [u32],
  labels: [u32],
  label: u32,
) {
  proved require @has_room_for(detector) and block.is_part_of(detector)
  proved require counts.size == detector.bins() and labels.size == detector.bins()
  claim never panics
  claim @is_filled()
    and @block == block
    and identical(@weights, weights_of(detector, counts, labels, label))
  claim @row_axis() == row_axis_of(block)

  @block = block
  @weights = proof_only(weights_of(detector, counts, labels, label))
  @axes = longest_last(block)
  (row_size, plane_size) = @strides()
  [outer, middle, inner] = @axes
  steps = [detector.azimuths * detector.elevations, detector.elevations, 1]
  corner = detector.bin(block.spans[0].start, block.spans[1].start, block.spans[2].start)

  spec grid = @grid()
  prove row_size == grid.row_size() and plane_size == grid.plane_size()
  proof grid_fits(grid)
  proof first_plane_is_empty(grid)
  @cells[..plane_size].fill(0)
  for plane in 0..block.spans[outer].size() {
    invariant @cells.size == old @cells.size and grid.is_in(@cells, (plane + 1) * plane_size)

    before = plane * plane_size
    start = before + plane_size
    proof first_row_is_empty(grid, plane)
    @cells[start..start + row_size].fill(0)
    for row in 0..block.spans[middle].size() {
      invariant @cells.size == old @cells.size and grid.is_in(@cells, start)
      invariant grid.has_layer(@cells, start, start + (row + 1) * row_size)

      first_bin = corner + plane * steps[outer] + row * steps[middle]
      at = start + (row + 1) * row_size
      proof first_column_is_empty(grid, plane, row)
      var sum = u64(0)
      @cells[at] = 0
      for column in 1..row_size {
        invariant grid.has_layer(@cells, start, at + column)
        invariant sum == wrapped(grid.strip(at + column - 1))

        proof strip_gains_bin(grid, plane, row, column - 1)
        bin = first_bin + (column - 1) * steps[inner]
        prove bin == grid.bin(plane, row, column - 1)

        // Multiplying avoids a branch, which a pool with holes would make hard to predict.
        tally = pack_bin(counts[bin]) * u64(labels[bin] == label)
        prove tally == grid.weights.at(bin)
        sum +%= tally
        @cells[at + column] = sum +% @cells[at + column - row_size]
      }
    }

    add_to(edit @cells[start..start + plane_size], @cells[before..start])
  }
}

// A few long rows are quicker to search than many short ones.
fn longest_last(block: Block) -> [Axis; 3] {
  [energies, azimuths, elevations] = block.spans
  if elevations.size() >= max(energies.size(), azimuths.size()) { return [0, 1, 2] }
  if azimuths.size() >= energies.size() { [0, 2, 1] } else { [1, 2, 0] }
}

// The cells in a row of the table, and in a plane.
fn Sums.strides(self) -> (Size, Size) {
  row_size = @block.spans[@axes[2]].size() + 1
  (row_size, row_size * (@block.spans[@axes[1]].size() + 1))
}

inline fn add_to(edit sums: [PackedTally], more: [PackedTally]) {
  require sums.size == more.size
  claim every at in 0..sums.size { sums[at] == wrapped(Int((old sums)[at]) + more[at]) }

  for at in 0..sums.size { sums[at] +%= more[at] }
}

// Calls `visit` with each cut of the block, and the tally below it.
pub inline fn Sums.each_cut(self, visit: fn(Axis, Coordinate, PackedTally)) {
  proved require @is_filled()

  for place in 0..3 {
    span = @block.spans[@axes[place]]
    for at in span.start + 1..span.end { visit(@axes[place], at, @below_cut(place, at)) }
  }
}

// The tally of all the pool's bins.
pub fn Sums.total(self) -> PackedTally {
  proved require @is_filled()
  claim never panics
  claim result == wrapped(@weights.sum(@block))

  proof last_cell_is_block(@grid())
  @cells[@strides().1 * (@block.spans[@axes[0]].size() + 1) - 1]
}

// The tally below a cut of the block.
pub inline fn Sums.below(self, axis: Axis, at: Coordinate) -> PackedTally {
  proved require @is_filled() and @block.allows(:cut(axis, at))
  claim never panics
  claim @weights.is_inside(@block, :cut(axis, at), result)

  @below_cut(if axis == @axes[0] { 0 } else if axis == @axes[1] { 1 } else { 2 }, at)
}

inline fn Sums.below_cut(self, place: Axis, at: Coordinate) -> PackedTally {
  proved require @is_filled() and @block.allows(:cut(@axes[place], at))
  claim never panics
  claim @weights.is_inside(@block, :cut(@axes[place], at), result)

  (row_size, plane_size) = @strides()
  last = plane_size * (@block.spans[@axes[0]].size() + 1) - 1
  cell = last - (@block.spans[@axes[place]].end - at) * [plane_size, row_size, 1][place]
  proof cut_is_cell(@grid(), place, at, cell)
  @cells[cell]
}

// Calls `visit` with each row of the block's windows, unless it has none of the pool's bins.
pub inline fn Sums.each_row(edit self, visit: fn(Row)) {
  proved require @is_filled()

  (block, [outer, middle, _]) = (@block, @axes)
  block.each_cover(outer, first => {
    block.each_cover(middle, second => {
      total = @fill_row(block.spans[outer].part(first), block.spans[middle].part(second))
      if total != 0 { visit(@row_for(first, second, total)) }
    })
  })
}

// Sums the windows that a row has in another table of the same block, and returns their tally.
pub inline fn Sums.fill_twin(edit self, row: Row) -> PackedTally {
  proved require @is_filled() and @has_windows_of(row)
  claim never panics
  claim @is_filled() and @holds_twin(row, result)

  [outer, middle, _] = @axes
  @fill_row(
    @block.spans[outer].part(row.covers[outer]),
    @block.spans[middle].part(row.covers[middle]),
  )
}

// Those windows in this table, once `fill_twin` has summed them.
pub inline fn Sums.twin_of(self, row: Row, total: PackedTally) -> Row {
  proved require @is_filled() and @holds_twin(row, total)
  claim result.is_twin_of(row) and result.is_of(@weights, @block)

  @row_for(row.covers[@axes[0]], row.covers[@axes[1]], total)
}

// The windows with these covers of the two slower axes, once `fill_row` has summed them.
inline fn Sums.row_for(self, first: Cover, second: Cover, total: PackedTally) -> Row {
  spec grid = @grid()
  spec outer = grid.span(0).part(first)
  spec middle = grid.span(1).part(second)

  proved require grid.is_valid()
  proved require @block.allows_cover(@axes[0], first) and @block.allows_cover(@axes[1], second)
  proved require grid.has_row(outer, middle, @row, total)
  claim result.is_of(@weights, @block)
  claim result.axis == @axes[2]
    and result.covers[@axes[0]] == first
    and result.covers[@axes[1]] == second

  var covers: [Cover; 3] = [:all; 3]
  covers[@axes[0]] = first
  covers[@axes[1]] = second
  row = Row { axis: @axes[2], total, covers, span: @block.spans[@axes[2]], sums: @row }
  proof row_has_windows(grid, row)
  row
}

// Sets `row` to the running sums of the bins in these spans, and returns their tally.
inline fn Sums.fill_row(edit self, outer: Span, middle: Span) -> PackedTally {
  spec grid = (old self).grid()

  proved require @is_filled() and outer.is_part_of(grid.span(0)) and middle.is_part_of(grid.span(1))
  claim never panics
  claim @is_filled() and grid.has_row(outer, middle, @row, result)

  proof grid_fits(grid)
  strides = @strides()
  (first_plane, first_row) = (@block.spans[@axes[0]].start, @block.spans[@axes[1]].start)
  (near, far) = (outer.start - first_plane, outer.end - first_plane)
  (low, high) = (middle.start - first_row, middle.end - first_row)
  near_low = table_row(@cells, strides, near, low, proof_only(grid))
  near_high = table_row(@cells, strides, near, high, proof_only(grid))
  far_low = table_row(@cells, strides, far, low, proof_only(grid))
  far_high = table_row(@cells, strides, far, high, proof_only(grid))

  row_size = strides.0
  edit sums = @row[longest_reach..][..row_size]
  for at in 0..row_size {
    invariant every i in 0..at { sums[i] == wrapped(grid.running(outer, middle, i)) }

    sums[at] = (far_high[at] -% far_low[at]) -% (near_high[at] -% near_low[at])
  }

  proof running_starts_empty(grid, outer, middle)
  total = sums[row_size - 1]
  for past in 0..longest_reach { @row[longest_reach + row_size + past] = total }
  total
}

inline fn table_row(
  cells: [PackedTally],
  strides: (Size, Size),
  plane: Int,
  row: Int,
  grid: ProofOnly<Grid>,
) -> [PackedTally] {
  proved require grid.is_in(cells, grid.end())
    and strides.0 == grid.row_size()
    and strides.1 == grid.plane_size()
  proved require 0 <= plane <= grid.span(0).size() and 0 <= row <= grid.span(1).size()
  claim never panics
  claim grid.is_row(result, plane, row)

  start = plane * strides.1 + row * strides.0
  proof row_is_stored(grid, cells, plane, row)
  cells[start..start + strides.0]
}

// The windows that differ only in their cover of `axis`.
pub type Row {
  pub readonly axis: Axis,
  // The tally of the window that covers all of the axis.
  pub readonly total: PackedTally,
  covers: [Cover; 3],
  span: Span,
  sums: [PackedTally],
}

pub fn Row.window(self, cover: Cover) -> Split {
  var covers = @covers
  covers[@axis] = cover
  :window(covers)
}

// Whether the row has the right tally for each of its windows.
pub spec fn Row.is_of(self, weights: Weights, block: Block) -> Bool {
  @span == block.spans[@axis]
    and @sums.size > @span.size() + 2 * longest_reach
    and every cover: Cover {
      if block.allows_cover(@axis, cover) {
        weights.is_inside(block, @window(cover), @tally(cover))
      }
    }
}

// Whether the two rows are of the same windows.
pub spec fn Row.is_twin_of(self, other: Row) -> Bool {
  @axis == other.axis
    and every axis in 0..3 { axis == @axis or @covers[axis] == other.covers[axis] }
}

pub spec fn Row.tally(self, cover: Cover) -> PackedTally {
  :around(center, reach) = cover else return @total
  at = longest_reach + center - @span.start
  (@sums.get(at + reach + 1) else 0) -% (@sums.get(at - reach) else 0)
}

// A Cover as plain numbers. Building the variant for each window would keep the search's inner loop
// from being vectorized, which doubles its time.
pub data FlatCover { is_all: Bool, center: Coordinate, reach: Reach }

pub inline fn FlatCover.cover(self) -> Cover {
  if @is_all { :all } else { :around(@center, @reach) }
}

// Calls `visit` with the cover and the tally of the window that has all of the axis, and then with
// those of each window whose reach is less than `reaches`.
pub inline fn Row.each_window(self, reaches: Int, visit: fn(FlatCover, PackedTally)) {
  @each_window_beside(self, reaches, (flat, inside, _) => visit(flat, inside))
}

// Does the same, and also gives each window's tally in a twin of the row.
pub inline fn Row.each_window_beside(
  self,
  twin: Row,
  reaches: Int,
  visit: fn(FlatCover, PackedTally, PackedTally),
) {
  visit(FlatCover { is_all: true, center: 0, reach: 0 }, @total, twin.total)

  // Slicing first leaves the inner loop with no guard, so that it can be vectorized.
  size = @span.size()
  for reach in 0..reaches {
    (low, high) = (longest_reach - reach, longest_reach + reach + 1)
    (starts, ends) = (@sums[low..][..size], @sums[high..][..size])
    (twin_starts, twin_ends) = (twin.sums[low..][..size], twin.sums[high..][..size])
    for at in 0..size {
      flat = FlatCover { is_all: false, center: @span.start + at, reach }
      visit(flat, ends[at] -% starts[at], twin_ends[at] -% twin_starts[at])
    }
  }
}
