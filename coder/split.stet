// The ways to split a block of bins in two, and how each is written in a packet.
//
// A split starts with two bits. 0, 1 and 2 mean a cut across energy, azimuth or elevation. The next
// field is the cut's distance from the start of the block, less one, in just enough bits.

import ./detector { Coordinate, Detector, Extent }
import ./packet { BadPacket, Reader, Writer, choice_bits }

// Energy is 0, azimuth is 1 and elevation is 2.
pub type Axis = Int where 0 <= it < 3

pub data Span { start: Coordinate, end: Extent } where start < end

pub fn Span.size(self) -> Extent { @end - @start }

// A box of bins, with one span for each axis.
pub data Block { spans: [Span; 3] }

pub fn whole(detector: Detector) -> Block {
  Block {
    spans: [
      Span { start: 0, end: detector.energies },
      Span { start: 0, end: detector.azimuths },
      Span { start: 0, end: detector.elevations },
    ],
  }
}

// Calls `visit` with the number of each bin in the block, in rising order.
pub inline fn Block.each_bin(self, detector: Detector, visit: fn(Size)) {
  for energy in @spans[0].start..@spans[0].end {
    for azimuth in @spans[1].start..@spans[1].end {
      row = detector.bin(energy, azimuth, 0)
      for elevation in @spans[2].start..@spans[2].end { visit(row + elevation) }
    }
  }
}

// A cut's coordinate is the first that's above it.
pub type Split = cut(Axis, Coordinate)

const kind_bits = 2

// The block that has the first part of a split.
pub fn Block.inside(self, split: Split) -> Block {
  var inside = self
  match split {
    :cut(axis, at) => inside.spans[axis].end = at
  }

  inside
}

// The block that has the rest.
pub fn Block.rest(self, split: Split) -> Block {
  var rest = self
  match split {
    :cut(axis, at) => rest.spans[axis].start = at
  }

  rest
}

// The bits that `write_split` takes.
pub fn Block.split_bits(self, split: Split) -> Int {
  match split {
    :cut(axis, _) => kind_bits + choice_bits(@spans[axis].size() - 1)
  }
}

pub fn Block.write_split(self, split: Split, edit writer: Writer, edit packet: [u8]) {
  match split {
    :cut(axis, at) => {
      span = @spans[axis]
      writer.put(edit packet, axis, kind_bits)
      writer.put(edit packet, at - span.start - 1, choice_bits(span.size() - 1))
    }
  }
}

pub fn Block.read_split(self, edit reader: Reader) -> Split fails BadPacket {
  axis = Axis.of(reader.get(kind_bits)) else fail :malformed
  span = @spans[axis]
  if span.size() == 1 { fail :malformed }
  at = span.start + 1 + reader.get(choice_bits(span.size() - 1))
  if at >= span.end { fail :malformed }
  :cut(axis, at)
}
