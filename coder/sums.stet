// A table of running sums over one pool's block, which gives the tally of any split in a few steps.

part proofs/sums

import ./detector { Coordinate, Detector, place_has_bin }
import ./noise { Tally }
import ./split { Axis, Block, Cover, Reach, Span, Split, longest_reach, whole }

// A Tally in one word, with its bins above its count, so that one subtraction serves for both. All
// 2^16 bins of the largest detector wrap around to none, which is harmless as neither is a split.
pub type PackedTally = u64

const one_bin = u64(1) << 48

pub fn pack_bin(count: u32) -> PackedTally { one_bin | u64(count) }

pub fn unpack(packed: PackedTally) -> Tally {
  Tally { bins: Int(packed / one_bin), count: Int(packed % one_bin) }
}

// Each bin's PackedTally if it's in the pool, and otherwise 0.
pub spec data Weights { detector: Detector, of_bin: List<Int> }

pub spec fn Weights.at(self, bin: Int) -> Int { @of_bin.get(bin) else 0 }

// The exact sum of a box's weights. The table has it modulo 2^64.
pub spec fn Weights.sum(self, box: Block) -> Int {
  opaque

  range_list(0, @detector.bins()).sum(bin => if box.has(@detector, bin) { @at(bin) } else { 0 })
}

pub spec fn wrapped(sum: Int) -> Int { sum.floor_mod(1 << 64) }

pub type Sums {
  block: Block,
  // The block's axes, from the slowest in the table to the fastest.
  axes: [Axis; 3] = [0, 1, 2],
  // A cell for each corner of a bin, with the pool's bins that are below it on every axis.
  cells: List<PackedTally>,
  // Running sums along the fastest axis, for one cover of each of the others. Its ends are
  // repeated, so that a window stops at the block's edges without a test.
  row: List<PackedTally>,
}

pub spec fn Sums.has_room_for(self, detector: Detector) -> Bool {
  longest_axis = max(detector.energies, max(detector.azimuths, detector.elevations))
  @cells.size == (detector.energies + 1) * (detector.azimuths + 1) * (detector.elevations + 1)
    and @row.size == longest_axis + 1 + 2 * longest_reach
    and every at in 0..longest_reach { @row[at] == 0 }
}

// Whether the table has the running sums of these weights, over this block.
pub spec fn Sums.is_table_of(self, weights: Weights, block: Block) -> Bool {
  grid = Grid { weights, block, axes: @axes }
  @has_room_for(weights.detector)
    and @block == block
    and grid.is_valid()
    and grid.is_in(@cells, grid.end())
}

pub fn Sums.new(detector: Detector) -> Sums {
  claim result.has_room_for(detector)

  corners = (detector.energies + 1) * (detector.azimuths + 1) * (detector.elevations + 1)
  longest_axis = max(detector.energies, max(detector.azimuths, detector.elevations))
  Sums {
    block: whole(detector),
    cells: List.filled(corners, u64(0)),
    row: List.filled(longest_axis + 1 + 2 * longest_reach, u64(0)),
  }
}

// Sums up a pool. `tally_of` is asked about each bin of the block, and gives 0 for another pool's.
pub inline fn Sums.fill(
  edit self,
  detector: Detector,
  block: Block,
  weights: ProofOnly<Weights>,
  tally_of: fn(Size) -> PackedTally,
) {
  proved require @has_room_for(detector) and block.is_part_of(detector)
  proved require identical(weights.detector, detector)
  proved require every bin in 0..detector.bins() { tally_of(Size(bin)) == weights.at(bin) }
  claim @is_table_of(weights, block)

  @block = block
  @axes = longest_last(block)
  (row_size, plane_size) = @strides()
  [outer, middle, inner] = @axes
  steps = [detector.azimuths * detector.elevations, detector.elevations, 1]
  corner = detector.bin(block.spans[0].start, block.spans[1].start, block.spans[2].start)

  spec grid = Grid { weights, block, axes: @axes }
  prove row_size == grid.row_size() and plane_size == grid.plane_size()
  proof grid_fits(grid)
  proof first_plane_is_empty(grid)
  @cells[..plane_size].fill(0)
  for plane in 0..block.spans[outer].size() {
    invariant @cells.size == old @cells.size and grid.is_in(@cells, (plane + 1) * plane_size)

    before = plane * plane_size
    start = before + plane_size
    proof first_row_is_empty(grid, plane)
    @cells[start..start + row_size].fill(0)
    for row in 0..block.spans[middle].size() {
      invariant @cells.size == old @cells.size and grid.is_in(@cells, start)
      invariant grid.has_layer(@cells, start, start + (row + 1) * row_size)

      first_bin = corner + plane * steps[outer] + row * steps[middle]
      at = start + (row + 1) * row_size
      proof first_column_is_empty(grid, plane, row)
      var sum = u64(0)
      @cells[at] = 0
      for column in 1..row_size {
        invariant @cells.size == old @cells.size and grid.is_in(@cells, start)
        invariant grid.has_layer(@cells, start, at + column)
        invariant sum == wrapped(grid.strip(at + column - 1))

        proof strip_gains_bin(grid, plane, row, column - 1)
        prove first_bin + (column - 1) * steps[inner] == grid.bin(plane, row, column - 1)
        sum +%= tally_of(first_bin + (column - 1) * steps[inner])
        @cells[at + column] = sum +% @cells[at + column - row_size]
      }
    }

    add_to(edit @cells[start..start + plane_size], @cells[before..start])
  }
}

// A few long rows are quicker to search than many short ones.
fn longest_last(block: Block) -> [Axis; 3] {
  [energies, azimuths, elevations] = block.spans
  if elevations.size() >= max(energies.size(), azimuths.size()) { return [0, 1, 2] }
  if azimuths.size() >= energies.size() { [0, 2, 1] } else { [1, 2, 0] }
}

// The cells in a row of the table, and in a plane.
fn Sums.strides(self) -> (Size, Size) {
  row_size = @block.spans[@axes[2]].size() + 1
  (row_size, row_size * (@block.spans[@axes[1]].size() + 1))
}

inline fn add_to(edit sums: [PackedTally], more: [PackedTally]) {
  require sums.size == more.size
  claim every at in 0..sums.size { sums[at] == wrapped(Int((old sums)[at]) + more[at]) }

  for at in 0..sums.size { sums[at] +%= more[at] }
}

// Calls `visit` with each cut of the block, and the tally below it.
pub inline fn Sums.each_cut(self, visit: fn(Axis, Coordinate, Tally)) {
  (row_size, plane_size) = @strides()
  last = plane_size * (@block.spans[@axes[0]].size() + 1) - 1
  for place, stride in [plane_size, row_size, 1] {
    span = @block.spans[@axes[place]]
    for at in span.start + 1..span.end {
      visit(@axes[place], at, unpack(@cells[last - (span.end - at) * stride]))
    }
  }
}

// Calls `visit` with each row of the block's windows, unless it has none of the pool's bins.
pub inline fn Sums.each_row(edit self, visit: fn(Row)) {
  (block, [outer, middle, inner]) = (@block, @axes)
  var covers: [Cover; 3] = [:all; 3]
  block.each_cover(outer, first => {
    covers[outer] = first
    block.each_cover(middle, second => {
      covers[middle] = second
      total = @fill_row(block.spans[outer].part(first), block.spans[middle].part(second))
      if total != 0 {
        visit(Row { axis: inner, total, covers, span: block.spans[inner], sums: @row })
      }
    })
  })
}

// Sets `row` to the running sums of the bins in these spans, and returns their tally.
inline fn Sums.fill_row(edit self, outer: Span, middle: Span) -> PackedTally {
  (row_size, plane_size) = @strides()
  (first_plane, first_row) = (@block.spans[@axes[0]].start, @block.spans[@axes[1]].start)
  near = @cells[(outer.start - first_plane) * plane_size..]
  far = @cells[(outer.end - first_plane) * plane_size..]
  (low, high) = ((middle.start - first_row) * row_size, (middle.end - first_row) * row_size)
  (near_low, near_high) = (near[low..][..row_size], near[high..][..row_size])
  (far_low, far_high) = (far[low..][..row_size], far[high..][..row_size])

  edit sums = @row[longest_reach..][..row_size]
  for at in 0..row_size {
    sums[at] = (far_high[at] -% far_low[at]) -% (near_high[at] -% near_low[at])
  }

  total = sums[row_size - 1]
  for past in 0..longest_reach { @row[longest_reach + row_size + past] = total }
  total
}

// The windows that differ only in their cover of `axis`.
pub type Row {
  pub readonly axis: Axis,
  // The tally of the window that covers all of the axis.
  pub readonly total: PackedTally,
  covers: [Cover; 3],
  span: Span,
  sums: [PackedTally],
}

pub fn Row.window(self, cover: Cover) -> Split {
  var covers = @covers
  covers[@axis] = cover
  :window(covers)
}

// Calls `visit` with the center and the tally of each window that has this reach.
pub inline fn Row.each_center(self, reach: Reach, visit: fn(Coordinate, PackedTally)) {
  starts = @sums[longest_reach - reach..][..@span.size()]
  ends = @sums[longest_reach + reach + 1..][..@span.size()]
  for at in 0..@span.size() { visit(@span.start + at, ends[at] -% starts[at]) }
}
