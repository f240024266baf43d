// The ways to split a block of bins in two, and how each is written in a packet.
//
// A split starts with two bits. 0, 1 and 2 mean a cut across energy, azimuth or elevation. The next
// field is the cut's distance from the start of the block, less one, in just enough bits.
//
// 3 means a window. Two bits give its reach in energy and one its reach in direction. Its center
// follows, as a distance from the start of the block along each axis, each in just enough bits.

import ./detector { Coordinate, Detector, Extent, max_bins }
import ./packet { BadPacket, Reader, Writer, choice_bits }

// Energy is 0, azimuth is 1 and elevation is 2.
pub type Axis = Int where 0 <= it < 3

pub data Span { start: Coordinate, end: Extent } where start < end

pub fn Span.size(self) -> Extent { @end - @start }

// A box of bins, with one span for each axis.
pub data Block { spans: [Span; 3] }

pub fn whole(detector: Detector) -> Block {
  Block {
    spans: [
      Span { start: 0, end: detector.energies },
      Span { start: 0, end: detector.azimuths },
      Span { start: 0, end: detector.elevations },
    ],
  }
}

pub spec fn Block.is_part_of(self, detector: Detector) -> Bool {
  @spans[0].end <= detector.energies
    and @spans[1].end <= detector.azimuths
    and @spans[2].end <= detector.elevations
}

// Calls `visit` with the number of each bin in the block, in rising order.
pub inline fn Block.each_bin(self, detector: Detector, visit: fn(Size)) {
  for energy in @spans[0].start..@spans[0].end {
    for azimuth in @spans[1].start..@spans[1].end {
      row = detector.bin(energy, azimuth, 0)
      for elevation in @spans[2].start..@spans[2].end { visit(row + elevation) }
    }
  }
}

// A cut's coordinate is the first that's above it.
pub type Split = cut(Axis, Coordinate) | window(Window)

// A small box that's lifted out of a block, which stays whole around it. So one split can keep a
// beam that would take six cuts to reach, none of which would show much by itself.
pub data Window { center: [Coordinate; 3], energy_reach: EnergyReach, direction_reach: Reach }

// How many bins a window has on each side of its center, if the block has them.
pub type Reach = Int where 0 <= it <= 1

// The same, except that 3 means all of the block's energies.
pub type EnergyReach = Int where 0 <= it <= every_energy

pub const every_energy = 3

fn Window.reach(self, axis: Axis) -> Int {
  if axis > 0 { return @direction_reach }
  if @energy_reach == every_energy { max_bins } else { @energy_reach }
}

// Whether the split lies in the block.
pub fn Block.allows(self, split: Split) -> Bool {
  match split {
    :cut(axis, at) => @spans[axis].start < at < @spans[axis].end
    :window(window) => every axis in 0..3 {
      @spans[axis].start <= window.center[axis] < @spans[axis].end
    }
  }
}

const kind_bits = 2
const window_kind = 3
const energy_reach_bits = 2
const direction_reach_bits = 1

// The block that has the first part of a split.
pub fn Block.inside(self, split: Split) -> Block {
  require @allows(split)
  claim every axis in 0..3 { result.spans[axis].end <= @spans[axis].end }

  var inside = self
  match split {
    :cut(axis, at) => inside.spans[axis].end = at
    :window(window) => for axis, span in @spans {
      inside.spans[axis] = Span {
        start: max(span.start, window.center[axis] - window.reach(axis)),
        end: min(span.end, window.center[axis] + window.reach(axis) + 1),
      }
    }
  }

  inside
}

// The block that has the rest.
pub fn Block.rest(self, split: Split) -> Block {
  require @allows(split)

  var rest = self
  match split {
    :cut(axis, at) => rest.spans[axis].start = at
    :window(_) => {}
  }

  rest
}

// The bits that `write_split` takes.
pub fn Block.split_bits(self, split: Split) -> Int {
  match split {
    :cut(axis, _) => kind_bits + choice_bits(@spans[axis].size() - 1)
    :window(_) => {
      center_bits = @spans.sum(span => Int(choice_bits(span.size())))
      kind_bits + energy_reach_bits + direction_reach_bits + center_bits
    }
  }
}

pub fn Block.write_split(self, split: Split, edit writer: Writer, edit packet: [u8]) {
  match split {
    :cut(axis, at) => {
      span = @spans[axis]
      writer.put(edit packet, axis, kind_bits)
      writer.put(edit packet, at - span.start - 1, choice_bits(span.size() - 1))
    }
    :window(window) => {
      writer.put(edit packet, window_kind, kind_bits)
      writer.put(edit packet, window.energy_reach, energy_reach_bits)
      writer.put(edit packet, window.direction_reach, direction_reach_bits)
      for axis, span in @spans {
        writer.put(edit packet, window.center[axis] - span.start, choice_bits(span.size()))
      }
    }
  }
}

pub fn Block.read_split(self, edit reader: Reader) -> Split fails BadPacket {
  claim if succeeds { @allows(result) }

  kind = reader.get(kind_bits)
  if kind == window_kind {
    :window(@read_window(edit reader))
  } else {
    @read_cut(kind, edit reader)
  }
}

fn Block.read_cut(self, axis: Axis, edit reader: Reader) -> Split fails BadPacket {
  span = @spans[axis]
  if span.size() == 1 { fail :malformed }
  at = span.start + 1 + reader.get(choice_bits(span.size() - 1))
  if at >= span.end { fail :malformed }
  :cut(axis, at)
}

fn Block.read_window(self, edit reader: Reader) -> Window fails BadPacket {
  energy_reach = reader.get(energy_reach_bits)
  direction_reach = reader.get(direction_reach_bits)
  var center: [Coordinate; 3] = [0; 3]
  for axis, span in @spans {
    at = span.start + reader.get(choice_bits(span.size()))
    if at >= span.end { fail :malformed }
    center[axis] = at
  }

  Window { center, energy_reach, direction_reach }
}
