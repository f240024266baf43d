// The ways to split a block of bins in two, and how each is written in a packet.
//
// A split starts with two bits. 0, 1 and 2 mean a cut across energy, azimuth or elevation. The next
// field is the cut's distance from the start of the block, less one, in just enough bits.
//
// 3 means a window, and its cover of each axis follows. That's a reach and then a center, as a
// distance from the start of the block, each in just enough bits. One more than the axis's longest
// reach means all of the axis, and has no center.

import ./detector { Coordinate, Detector, Extent, max_bins, place_has_bin }
import ./lists { sum_over }
import ./packet { BadPacket, Reader, Writer, choice_bits, field }

// Energy is 0, azimuth is 1 and elevation is 2.
pub type Axis = Int where 0 <= it < 3

pub data Span { start: Coordinate, end: Extent } where start < end

pub fn Span.size(self) -> Extent { @end - @start }

// A box of bins, with one span for each axis.
pub data Block { spans: [Span; 3] }

pub fn whole(detector: Detector) -> Block {
  Block {
    spans: [
      Span { start: 0, end: detector.energies },
      Span { start: 0, end: detector.azimuths },
      Span { start: 0, end: detector.elevations },
    ],
  }
}

pub spec fn Block.is_part_of(self, detector: Detector) -> Bool {
  @spans[0].end <= detector.energies
    and @spans[1].end <= detector.azimuths
    and @spans[2].end <= detector.elevations
}

pub spec fn Span.is_part_of(self, other: Span) -> Bool {
  other.start <= @start and @end <= other.end
}

pub spec fn Span.has(self, coordinate: Int) -> Bool { @start <= coordinate < @end }

pub spec fn Block.has(self, detector: Detector, bin: Int) -> Bool {
  @spans[0].has(detector.coordinate(bin, 0))
    and @spans[1].has(detector.coordinate(bin, 1))
    and @spans[2].has(detector.coordinate(bin, 2))
}

pub spec fn Block.within(self, detector: Detector, bins: [Int]) -> [Int] {
  bins.filter(bin => @has(detector, bin))
}

pub spec fn Block.outside(self, detector: Detector, bins: [Int]) -> [Int] {
  bins.filter(bin => not @has(detector, bin))
}

pub proof fn box_divides_bins(detector: Detector, box: Block, bins: [Int], counts: [u32]) {
  spec inside = box.within(detector, bins)
  spec outside = box.outside(detector, bins)

  claim inside.size + outside.size == bins.size
  claim sum_over(inside, counts) + sum_over(outside, counts) == sum_over(bins, counts)
  claim sum_over(inside, counts) >= 0 and sum_over(outside, counts) >= 0
}

// Yields the block's bins in rising order, a row at a time. A row is given as the number of its
// first bin, and the number after its last.
pub fn Block.rows(self, detector: Detector) -> Rows {
  proved require @is_part_of(detector)
  claim result.block == self and identical(result.detector, detector)
  claim every bin in 0..result.position() { not @has(detector, bin) }

  [energies, azimuths, elevations] = @spans
  proof place_has_bin(detector, energies.start, azimuths.start, elevations.start)
  Rows { block: self, detector, energy: energies.start, azimuth: azimuths.start }
}

pub type Rows {
  pub readonly block: Block,
  pub readonly detector: read Detector,
  // The place of the next row. The energy is past the block's once there are no more.
  energy: Int,
  azimuth: Int,
}
  claim @block.is_part_of(@detector) and @block.spans[1].has(@azimuth)
  claim @block.spans[0].start <= @energy <= @block.spans[0].end

// The block's bins below this number have been yielded, and no others.
pub spec fn Rows.position(self) -> Int {
  claim 0 <= result <= @detector.bins()

  if @energy == @block.spans[0].end { return @detector.bins() }
  @detector.number(@energy, @azimuth, @block.spans[2].start)
}

pub Rows is Iterator {
  inline fn next(edit self) -> (Size, Size)? {
    spec from = (old self).position()

    claim @block == old @block and identical(@detector, old @detector)
    claim (result is none) == (from == @detector.bins())
    claim if result is some((start, end)) {
      start == from
        and start < end <= @position()
        and every bin in start..@position() { @block.has(@detector, bin) == (bin < end) }
    }

    [energies, azimuths, elevations] = @block.spans
    if @energy == energies.end { return none }
    proof place_has_bin(@detector, @energy, @azimuth, elevations.start)
    proof place_has_bin(@detector, @energy, @azimuth, elevations.end - 1)
    start = @detector.bin(@energy, @azimuth, elevations.start)

    @azimuth += 1
    if @azimuth == azimuths.end { (@energy, @azimuth) = (@energy + 1, azimuths.start) }

    (start, start + elevations.size())
  }
}

pub fn Block.dead_count(self, detector: Detector) -> Size {
  proved require @is_part_of(detector)
  claim never panics

  var count = 0
  for (start, end) in @rows(detector) {
    invariant 0 <= count <= _rest.position()
    decreases detector.bins() - _rest.position()

    count += detector.is_dead[start..end].count(is_dead => is_dead)
  }

  count
}

// A cut's coordinate is the first that's above it.
//
// A window is a box that's lifted out of a block, which stays whole around it. So one split can
// keep a beam or a line that would take several cuts to reach, none of which would show much by
// itself.
pub type Split = cut(Axis, Coordinate) | window([Cover; 3])

// What a window has of one axis of its block.
pub type Cover = all | around(Coordinate, Reach)

// How many bins a window has on each side of its center, if the block has them.
pub type Reach = Int where 0 <= it <= longest_reach

pub const longest_reach = 2

// How many reaches a window can have along an axis, counting from 0. Those that would cover the
// whole axis from any center are left out.
pub fn Block.reaches(self, axis: Axis) -> Int {
  longest = if axis == 0 { longest_reach } else { 1 }
  min(longest + 1, @spans[axis].size() - 1)
}

// Calls `visit` with each cover that a window can have of an axis. `:all` is first, so that it wins
// a tie, since it takes the fewest bits.
pub inline fn Block.each_cover(self, axis: Axis, visit: fn(Cover)) {
  visit(:all)
  for reach in 0..@reaches(axis) {
    for center in @spans[axis].start..@spans[axis].end { visit(:around(center, reach)) }
  }
}

// The most bits that `window_on` takes. Each of its three reaches has at most 2. Its centers have
// the 16 of a bin's number, and 2 more since each is rounded up to whole bits.
pub const max_lone_window_bits = kind_bits + 3 * 2 + (16 + 2)

// The window that has just this bin, of the detector's whole block.
pub fn window_on(detector: Detector, bin: Size) -> Split {
  proved require bin < detector.bins()
  claim never panics
  claim whole(detector).allows(result)
    and whole(detector).split_bits(result) <= max_lone_window_bits
  claim every other in 0..detector.bins() {
    whole(detector).inside(result).has(detector, other) == (other == bin)
  }

  proof bits_of_product(detector.energies, detector.azimuths)
  proof bits_of_product(detector.energies * detector.azimuths, detector.elevations)
  (energy, azimuth, elevation) = detector.place(bin)
  :window([
    cover_on(energy, detector.energies),
    cover_on(azimuth, detector.azimuths),
    cover_on(elevation, detector.elevations),
  ])
}

// An axis of one bin has no reaches.
fn cover_on(center: Coordinate, extent: Extent) -> Cover {
  if extent == 1 { :all } else { :around(center, 0) }
}

// Two axes' centers take at most one bit more than a number for both would.
proof fn bits_of_product(a: Extent, b: Extent) {
  require a * b <= max_bins
  claim choice_bits(a) + choice_bits(b) <= choice_bits(a * b) + 1 by { cases choice_bits(a) }
}

// Whether the split lies in the block.
pub fn Block.allows(self, split: Split) -> Bool {
  match split {
    :cut(axis, at) => @spans[axis].start < at < @spans[axis].end
    :window(covers) => every axis in 0..3 { @allows_cover(axis, covers[axis]) }
  }
}

pub fn Block.allows_cover(self, axis: Axis, cover: Cover) -> Bool {
  :around(center, reach) = cover else return true
  @spans[axis].start <= center < @spans[axis].end and reach < @reaches(axis)
}

const kind_bits = 2
const window_kind = 3

// No split takes more than this, since a reach has at most 2 bits and a center 16.
pub const max_split_bits = kind_bits + 3 * (2 + 16)

// The block that has the first part of a split.
pub fn Block.inside(self, split: Split) -> Block {
  require @allows(split)
  claim never panics
  claim every axis in 0..3 { result.spans[axis].is_part_of(@spans[axis]) }
  claim if split is :cut(across, at) {
    every axis in 0..3 {
      result.spans[axis].start == @spans[axis].start
        and result.spans[axis].end == if axis == across { at } else { @spans[axis].end }
    }
  }

  claim if split is :window(covers) {
    every axis in 0..3 { result.spans[axis] == @spans[axis].part(covers[axis]) }
  }

  var inside = self
  match split {
    :cut(axis, at) => inside.spans[axis].end = at
    :window(covers) => for axis, span in @spans { inside.spans[axis] = span.part(covers[axis]) }
  }

  inside
}

pub fn Span.part(self, cover: Cover) -> Span {
  proved require if cover is :around(center, _) { @has(center) }
  claim never panics

  :around(center, reach) = cover else return self
  Span { start: max(@start, center - reach), end: min(@end, center + reach + 1) }
}

// The block that has the rest.
pub fn Block.rest(self, split: Split) -> Block {
  require @allows(split)

  var rest = self
  match split {
    :cut(axis, at) => rest.spans[axis].start = at
    :window(_) => {}
  }

  rest
}

// Between them, the two blocks of a split have all of the block's bins, and no others.
pub proof fn split_covers_block(detector: Detector, block: Block, split: Split) {
  require block.allows(split)
  claim every bin: Int {
    block.has(detector, bin)
      == (block.inside(split).has(detector, bin) or block.rest(split).has(detector, bin))
  }
}

// A split's bits, as the top of this file describes them.
pub spec fn Block.split_code(self, split: Split) -> [Int] {
  require @allows(split)

  match split {
    :cut(axis, at) => field(axis, kind_bits) + @cut_code(axis, at)
    :window(covers) => field(window_kind, kind_bits)
      + @cover_code(0, covers[0])
      + @cover_code(1, covers[1])
      + @cover_code(2, covers[2])
  }
}

spec fn Block.cut_code(self, axis: Axis, at: Coordinate) -> [Int] {
  require @allows(:cut(axis, at))

  field(at - @spans[axis].start - 1, choice_bits(@spans[axis].size() - 1))
}

spec fn Block.cover_code(self, axis: Axis, cover: Cover) -> [Int] {
  (span, reaches) = (@spans[axis], @reaches(axis))
  :around(center, reach) = cover else return field(reaches, choice_bits(reaches + 1))
  field(reach, choice_bits(reaches + 1)) + field(center - span.start, choice_bits(span.size()))
}

// The bits that `write_split` takes.
pub fn Block.split_bits(self, split: Split) -> Int {
  proved require split is not :cut(_, _) or @allows(split)
  claim never panics
  claim kind_bits <= result <= max_split_bits
  claim if @allows(split) { result == @split_code(split).size }

  match split {
    :cut(axis, _) => kind_bits + choice_bits(@spans[axis].size() - 1)
    :window(covers) => {
      var bits = kind_bits
      for axis, span in @spans {
        bits += choice_bits(@reaches(axis) + 1)
        if covers[axis] is not :all { bits += choice_bits(span.size()) }
      }

      bits
    }
  }
}

pub fn Block.write_split(self, split: Split, edit writer: Writer, edit packet: [u8]) {
  proved require @allows(split) and writer.can_put(packet, @split_code(split).size)
  claim never panics
  claim writer.has_put(packet, old writer, old packet, @split_code(split))

  match split {
    :cut(axis, at) => {
      span = @spans[axis]
      writer.put(edit packet, axis, kind_bits)
      writer.put(edit packet, at - span.start - 1, choice_bits(span.size() - 1))
    }
    :window(covers) => {
      writer.put(edit packet, window_kind, kind_bits)
      @write_cover(0, covers[0], edit writer, edit packet)
      @write_cover(1, covers[1], edit writer, edit packet)
      @write_cover(2, covers[2], edit writer, edit packet)
    }
  }
}

fn Block.write_cover(self, axis: Axis, cover: Cover, edit writer: Writer, edit packet: [u8]) {
  proved require @allows_cover(axis, cover)
    and writer.can_put(packet, @cover_code(axis, cover).size)
  claim never panics
  claim writer.has_put(packet, old writer, old packet, @cover_code(axis, cover))

  (span, reaches) = (@spans[axis], @reaches(axis))
  match cover {
    :all => writer.put(edit packet, reaches, choice_bits(reaches + 1))
    :around(center, reach) => {
      writer.put(edit packet, reach, choice_bits(reaches + 1))
      writer.put(edit packet, center - span.start, choice_bits(span.size()))
    }
  }
}

pub fn Block.read_split(self, edit reader: Reader) -> Split fails BadPacket {
  claim if succeeds { @allows(result) }
  claim reader.remaining() <= old reader.remaining()
  claim every split: Split {
    if @allows(split) and (old reader).starts_with(@split_code(split)) {
      succeeds and result == split and reader.has_read(old reader, @split_code(split))
    }
  }

  kind = reader.get(kind_bits)
  if kind == window_kind {
    :window([@read_cover(0, edit reader), @read_cover(1, edit reader), @read_cover(2, edit reader)])
  } else {
    @read_cut(kind, edit reader)
  }
}

fn Block.read_cut(self, axis: Axis, edit reader: Reader) -> Split fails BadPacket {
  claim every at: Coordinate {
    if @allows(:cut(axis, at)) and (old reader).starts_with(@cut_code(axis, at)) {
      succeeds and result == :cut(axis, at) and reader.has_read(old reader, @cut_code(axis, at))
    }
  }

  span = @spans[axis]
  if span.size() == 1 { fail :malformed }
  at = span.start + 1 + reader.get(choice_bits(span.size() - 1))
  if at >= span.end { fail :malformed }
  :cut(axis, at)
}

fn Block.read_cover(self, axis: Axis, edit reader: Reader) -> Cover fails BadPacket {
  claim if succeeds { @allows_cover(axis, result) }
  claim reader.remaining() <= old reader.remaining()
  claim every cover: Cover {
    if @allows_cover(axis, cover) and (old reader).starts_with(@cover_code(axis, cover)) {
      succeeds and result == cover and reader.has_read(old reader, @cover_code(axis, cover))
    }
  }

  (span, reaches) = (@spans[axis], @reaches(axis))
  reach = reader.get(choice_bits(reaches + 1))
  if reach > reaches { fail :malformed }
  if reach == reaches { return :all }

  center = span.start + reader.get(choice_bits(span.size()))
  if center >= span.end { fail :malformed }
  :around(center, reach)
}
