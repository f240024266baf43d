part of sums

// What the table should hold. Its planes, rows and columns count from the block's corner.
spec data Grid { weights: Weights, block: Block, axes: [Axis; 3] }

spec fn Sums.grid(self) -> Grid { Grid { weights: @weights, block: @block, axes: @axes } }

spec fn Grid.is_valid(self) -> Bool {
  @block.is_part_of(@weights.detector)
    and (@axes == [0, 1, 2] or @axes == [0, 2, 1] or @axes == [1, 2, 0])
}

// The block's span along the table's slowest, middle or fastest axis.
spec fn Grid.span(self, place: Axis) -> Span { @block.spans[@axes[place]] }

spec fn Grid.row_size(self) -> Int { @span(2).size() + 1 }
spec fn Grid.plane_size(self) -> Int { @row_size() * (@span(1).size() + 1) }
spec fn Grid.end(self) -> Int { @plane_size() * (@span(0).size() + 1) }

spec fn Grid.index(self, plane: Int, row: Int, column: Int) -> Int {
  plane * @plane_size() + row * @row_size() + column
}

spec fn Grid.offset(self, bin: Int, place: Axis) -> Int {
  @weights.detector.coordinate(bin, @axes[place]) - @span(place).start
}

// The weight of those of the first `bins` bins that are below a corner on every axis.
spec fn Grid.part_below(self, bins: Int, plane: Int, row: Int, column: Int) -> Int {
  opaque

  decreases bins

  if bins <= 0 { return 0 }
  bin = bins - 1
  is_below =
    0 <= @offset(bin, 0) < plane and 0 <= @offset(bin, 1) < row and 0 <= @offset(bin, 2) < column
  @part_below(bin, plane, row, column) + if is_below { @weights.at(bin) } else { 0 }
}

spec fn Grid.below(self, plane: Int, row: Int, column: Int) -> Int {
  @part_below(@weights.detector.bins(), plane, row, column)
}

spec fn Grid.cell(self, at: Int) -> Int {
  opaque

  @below(at / @plane_size(), at % @plane_size() / @row_size(), at % @plane_size() % @row_size())
}

// The part of a cell that's from its own plane, and the part of that from its own row.
spec fn Grid.layer(self, at: Int) -> Int { @cell(at) - @cell(at - @plane_size()) }
spec fn Grid.strip(self, at: Int) -> Int { @layer(at) - @layer(at - @row_size()) }

// Whether the cells before `end` are finished.
spec fn Grid.is_in(self, cells: [u64], end: Int) -> Bool {
  end <= cells.size and every at in 0..end { cells[at] == wrapped(@cell(at)) }
}

spec fn Grid.has_layer(self, cells: [u64], start: Int, end: Int) -> Bool {
  0 <= start and end <= cells.size and every at in start..end { cells[at] == wrapped(@layer(at)) }
}

// The coordinate on one of the detector's axes of the bin at a plane, row and column.
spec fn Grid.coordinate(self, axis: Axis, plane: Int, row: Int, column: Int) -> Int {
  @block.spans[axis].start
    + if axis == @axes[0] { plane } else if axis == @axes[1] { row } else { column }
}

spec fn Grid.bin(self, plane: Int, row: Int, column: Int) -> Int {
  @weights.detector.number(
    @coordinate(0, plane, row, column),
    @coordinate(1, plane, row, column),
    @coordinate(2, plane, row, column),
  )
}

proof fn grid_fits(grid: Grid) {
  spec detector = grid.weights.detector

  require grid.is_valid()

  claim grid.end() <= (detector.energies + 1) * (detector.azimuths + 1) * (detector.elevations + 1)

  [energies, azimuths, elevations] = grid.block.spans
  prove grid.end() == (energies.size() + 1) * (azimuths.size() + 1) * (elevations.size() + 1)
  prove (energies.size() + 1) * (azimuths.size() + 1)
    <= (detector.energies + 1) * (detector.azimuths + 1)
}

proof fn cell_is_below(grid: Grid, plane: Int, row: Int, column: Int) {
  require 0 <= plane <= grid.span(0).size(),
    0 <= row <= grid.span(1).size(),
    0 <= column <= grid.span(2).size()
  claim 0 <= grid.index(plane, row, column) < grid.end()
  claim grid.cell(grid.index(plane, row, column)) == grid.below(plane, row, column)

  index_splits(row, column, grid.row_size())
  index_splits(plane, row * grid.row_size() + column, grid.plane_size())
}

proof fn faces_are_empty(grid: Grid, bins: Int, plane: Int, row: Int, column: Int) {
  about grid.part_below(bins, plane, row, column)

  require plane == 0 or row == 0 or column == 0

  claim grid.part_below(bins, plane, row, column) == 0

  decreases bins

  if bins > 0 { faces_are_empty(grid, bins - 1, plane, row, column) }
}

proof fn face_cell_is_empty(grid: Grid, plane: Int, row: Int, column: Int) {
  require 0 <= plane <= grid.span(0).size(),
    0 <= row <= grid.span(1).size(),
    0 <= column <= grid.span(2).size()
  require plane == 0 or row == 0 or column == 0
  claim 0 <= grid.index(plane, row, column) < grid.end()
  claim grid.cell(grid.index(plane, row, column)) == 0

  cell_is_below(grid, plane, row, column)
}

proof fn first_plane_is_empty(grid: Grid) {
  claim every at in 0..grid.plane_size() { grid.cell(at) == 0 }
}

proof fn first_row_is_empty(grid: Grid, plane: Int) {
  spec start = (plane + 1) * grid.plane_size()

  require 0 <= plane < grid.span(0).size()

  claim start + grid.plane_size() <= grid.end()
  claim every at in start..start + grid.row_size() { grid.layer(at) == 0 } by {
    face_cell_is_empty(grid, plane, 0, at - start)
    face_cell_is_empty(grid, plane + 1, 0, at - start)
  }
}

proof fn first_column_is_empty(grid: Grid, plane: Int, row: Int) {
  spec at = grid.index(plane + 1, row + 1, 0)

  require 0 <= plane < grid.span(0).size(), 0 <= row < grid.span(1).size()

  claim grid.layer(at) == 0 and grid.strip(at) == 0
  claim (row + 2) * grid.row_size() <= grid.plane_size()

  face_cell_is_empty(grid, plane, row, 0)
  face_cell_is_empty(grid, plane, row + 1, 0)
  face_cell_is_empty(grid, plane + 1, row, 0)
  face_cell_is_empty(grid, plane + 1, row + 1, 0)
}

// A box in the table's own terms, from one corner up to another.
spec data Corners { near: Int, far: Int, low: Int, high: Int, left: Int, right: Int }
  where 0 <= near <= far, 0 <= low <= high, 0 <= left <= right

spec fn Grid.is_between(self, bin: Int, box: Corners) -> Bool {
  box.near <= @offset(bin, 0) < box.far
    and box.low <= @offset(bin, 1) < box.high
    and box.left <= @offset(bin, 2) < box.right
}

// Adds and subtracts what's below the box's eight corners.
spec fn Grid.by_corners(self, bins: Int, box: Corners) -> Int {
  @by_edges(bins, box, box.right) - @by_edges(bins, box, box.left)
}

spec fn Grid.by_edges(self, bins: Int, box: Corners, column: Int) -> Int {
  (@part_below(bins, box.far, box.high, column) - @part_below(bins, box.far, box.low, column))
    - (@part_below(bins, box.near, box.high, column) - @part_below(bins, box.near, box.low, column))
}

proof fn edges_gain_bin(grid: Grid, bin: Int, box: Corners, column: Int) {
  spec is_in = box.near <= grid.offset(bin, 0) < box.far
    and box.low <= grid.offset(bin, 1) < box.high
    and 0 <= grid.offset(bin, 2) < column

  require bin >= 0

  claim grid.by_edges(bin + 1, box, column)
    == grid.by_edges(bin, box, column) + if is_in { grid.weights.at(bin) } else { 0 }
}

// The corners give the weight of just the bins between them.
proof fn corners_give_box(grid: Grid, bins: Int, box: Corners, weight_in: fn(Int) -> Int) {
  require bins >= 0
  require every bin in 0..bins {
    weight_in(bin) == if grid.is_between(bin, box) { grid.weights.at(bin) } else { 0 }
  }

  claim grid.by_corners(bins, box) == range_list(0, bins).sum(weight_in)
  decreases bins

  if bins > 0 {
    corners_give_box(grid, bins - 1, box, weight_in)
    edges_gain_bin(grid, bins - 1, box, box.left)
    edges_gain_bin(grid, bins - 1, box, box.right)
  }
}

proof fn corners_give_bin(grid: Grid, plane: Int, row: Int, column: Int) {
  spec detector = grid.weights.detector
  spec bin = grid.bin(plane, row, column)
  spec box = Corners {
    near: plane,
    far: plane + 1,
    low: row,
    high: row + 1,
    left: column,
    right: column + 1,
  }

  require grid.is_valid()
  require 0 <= plane < grid.span(0).size(),
    0 <= row < grid.span(1).size(),
    0 <= column < grid.span(2).size()

  claim 0 <= bin < detector.bins()
  claim grid.by_corners(detector.bins(), box) == grid.weights.at(bin)

  place_has_bin(
    detector,
    grid.coordinate(0, plane, row, column),
    grid.coordinate(1, plane, row, column),
    grid.coordinate(2, plane, row, column),
  )
  corners_give_box(grid, detector.bins(), box, each => if each == bin {
    grid.weights.at(bin)
  } else {
    0
  })

  sum_differs_at(
    range_list(0, detector.bins()),
    bin,
    each => if each == bin { grid.weights.at(bin) } else { 0 },
    _ => 0,
  )
}

// The four cells that a row of windows is made from, at one column.
proof fn edges_are_cells(grid: Grid, box: Corners, column: Int) {
  require box.far <= grid.span(0).size(),
    box.high <= grid.span(1).size(),
    0 <= column <= grid.span(2).size()
  claim grid.index(box.far, box.high, column) < grid.end()
  claim grid.by_edges(grid.weights.detector.bins(), box, column)
    == (
      grid.cell(grid.index(box.far, box.high, column))
        - grid.cell(grid.index(box.far, box.low, column))
    )
      - (
        grid.cell(grid.index(box.near, box.high, column))
          - grid.cell(grid.index(box.near, box.low, column))
      )

  cell_is_below(grid, box.far, box.high, column)
  cell_is_below(grid, box.far, box.low, column)
  cell_is_below(grid, box.near, box.high, column)
  cell_is_below(grid, box.near, box.low, column)
}

proof fn strip_gains_bin(grid: Grid, plane: Int, row: Int, column: Int) {
  spec at = grid.index(plane + 1, row + 1, column)
  spec bin = grid.bin(plane, row, column)

  require grid.is_valid()
  require 0 <= plane < grid.span(0).size(),
    0 <= row < grid.span(1).size(),
    0 <= column < grid.span(2).size()

  claim 0 <= bin < grid.weights.detector.bins()
  claim grid.strip(at + 1) == grid.strip(at) + grid.weights.at(bin)

  box = Corners {
    near: plane,
    far: plane + 1,
    low: row,
    high: row + 1,
    left: column,
    right: column + 1,
  }

  corners_give_bin(grid, plane, row, column)
  edges_are_cells(grid, box, column)
  edges_are_cells(grid, box, column + 1)
}

spec fn Grid.corners(self, outer: Span, middle: Span, inner: Span) -> Corners {
  require outer.is_part_of(@span(0)), middle.is_part_of(@span(1)), inner.is_part_of(@span(2))

  Corners {
    near: outer.start - @span(0).start,
    far: outer.end - @span(0).start,
    low: middle.start - @span(1).start,
    high: middle.end - @span(1).start,
    left: inner.start - @span(2).start,
    right: inner.end - @span(2).start,
  }
}

proof fn corners_give_block(grid: Grid, box: Block) {
  spec detector = grid.weights.detector
  spec corners =
    grid.corners(box.spans[grid.axes[0]], box.spans[grid.axes[1]], box.spans[grid.axes[2]])

  require grid.is_valid(), every axis in 0..3 { box.spans[axis].is_part_of(grid.block.spans[axis]) }

  claim grid.weights.sum(box) == grid.by_corners(detector.bins(), corners)

  corners_give_box(grid, detector.bins(), corners, bin => if box.has(detector, bin) {
    grid.weights.at(bin)
  } else {
    0
  })
}

proof fn cut_is_cell(grid: Grid, place: Axis, at: Coordinate, cell: Int) {
  spec cut = Split.cut(grid.axes[place], at)
  spec stride = [grid.plane_size(), grid.row_size(), 1][place]

  require grid.is_valid(), grid.block.allows(cut)
  require cell == grid.end() - 1 - (grid.span(place).end - at) * stride

  claim 0 <= cell < grid.end() and grid.cell(cell) == grid.weights.sum(grid.block.inside(cut))

  box = grid.block.inside(cut)
  far = box.spans[grid.axes[0]].size()
  high = box.spans[grid.axes[1]].size()
  right = box.spans[grid.axes[2]].size()
  prove cell == grid.index(far, high, right)
  corners_give_block(grid, box)
  cell_is_below(grid, far, high, right)
}

proof fn last_cell_is_block(grid: Grid) {
  require grid.is_valid()
  claim 0 < grid.end() and grid.cell(grid.end() - 1) == grid.weights.sum(grid.block)

  (far, high, right) = (grid.span(0).size(), grid.span(1).size(), grid.span(2).size())
  corners_give_block(grid, grid.block)
  cell_is_below(grid, far, high, right)
}

// The weight of the bins in these spans that are before a column.
spec fn Grid.running(self, outer: Span, middle: Span, column: Int) -> Int {
  opaque

  require outer.is_part_of(@span(0)), middle.is_part_of(@span(1))

  @by_edges(@weights.detector.bins(), @corners(outer, middle, @span(2)), column)
}

// Whether `sums` has those for each column, with its ends repeated, and `total` is the last.
spec fn Grid.has_row(self, outer: Span, middle: Span, sums: [u64], total: u64) -> Bool {
  require outer.is_part_of(@span(0)), middle.is_part_of(@span(1))

  last = @span(2).size()
  sums.size > last + 2 * longest_reach
    and total == wrapped(@running(outer, middle, last))
    and every at in 0..last + 2 * longest_reach + 1 {
      sums[at] == wrapped(@running(outer, middle, min(max(at - longest_reach, 0), last)))
    }
}

spec fn Grid.is_row(self, cells: [u64], plane: Int, row: Int) -> Bool {
  cells.size == @row_size()
    and every column in 0..cells.size { cells[column] == wrapped(@below(plane, row, column)) }
}

proof fn row_is_stored(grid: Grid, cells: [u64], plane: Int, row: Int) {
  spec start = grid.index(plane, row, 0)

  require grid.is_in(cells, grid.end()),
    0 <= plane <= grid.span(0).size(),
    0 <= row <= grid.span(1).size()

  claim 0 <= plane * grid.plane_size() <= start and start + grid.row_size() <= cells.size
  claim grid.is_row(cells[start..start + grid.row_size()], plane, row)

  cell_is_below(grid, plane, row, grid.span(2).size())
  prove every column in 0..grid.row_size() {
    cells[start + column] == wrapped(grid.below(plane, row, column))
  } by {
    cell_is_below(grid, plane, row, column)
  }
}

proof fn running_starts_empty(grid: Grid, outer: Span, middle: Span) {
  require outer.is_part_of(grid.span(0)), middle.is_part_of(grid.span(1))
  claim grid.running(outer, middle, 0) == 0
}

proof fn row_has_windows(grid: Grid, row: Row) {
  spec outer = grid.span(0).part(row.covers[grid.axes[0]])
  spec middle = grid.span(1).part(row.covers[grid.axes[1]])

  require grid.is_valid(), row.axis == grid.axes[2], row.span == grid.span(2)
  require grid.block.allows(:window(row.covers)), grid.has_row(outer, middle, row.sums, row.total)

  claim row.is_of(grid.weights, grid.block)

  prove every cover: Cover {
    if grid.block.allows_cover(row.axis, cover) {
      grid.weights.is_inside(grid.block, row.window(cover), row.tally(cover))
    }
  } by {
    (box, inner) = (grid.block.inside(row.window(cover)), row.span.part(cover))
    (left, right) = (inner.start - row.span.start, inner.end - row.span.start)
    corners_give_block(grid, box)
    prove grid.weights.sum(box)
      == grid.running(outer, middle, right) - grid.running(outer, middle, left)
  }
}

// The weights of a box's first bins add up to the packed tally of those that have the label.
pub proof fn packs_bins(
  detector: Detector,
  box: Block,
  weights: Weights,
  counts: [u32],
  labels: [u32],
  label: u32,
  end: Int,
) {
  spec inside = box.within(
    detector,
    range_list(0, end).filter(bin => labels.get(bin) is some(each) and each == label),
  )

  require 0 <= end <= labels.size, counts.size == labels.size
  require every bin in 0..end {
    weights.at(bin) == if labels[bin] == label { (1 << 48) + counts[bin] } else { 0 }
  }

  claim range_list(0, end).sum(bin => if box.has(detector, bin) { weights.at(bin) } else { 0 })
    == inside.size * (1 << 48) + sum_over(inside, counts)

  decreases end

  if end > 0 {
    packs_bins(detector, box, weights, counts, labels, label, end - 1)
  }
}
