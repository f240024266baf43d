// Writes and reads a packet's fields, highest bit first, and checks its framing.
//
// A packet is its fields, then zeros up to a whole byte, and then a big-endian CRC-32 of those
// bytes that starts from the detector's fingerprint.

import crc
import cursor/bits
import ./scale { Count }

pub const checksum_bytes = 4

// A number is sent as an Exp-Golomb code of order 5: add 32, and write that in binary, after a zero
// for each bit that it has beyond six. So numbers below 32 take 6 bits, and each doubling adds 2.
const number_offset = 32
const shortest_number = 6

// The most bits in one field, which is what the largest Count has once the offset is added.
const widest_field = 49

pub type Width = Int where 0 <= it <= widest_field

// `bad_checksum` means damage on the way, or a Detector that differs from the spacecraft's.
// `malformed` means that the checksum is right, but no encoder could have written the packet.
pub type BadPacket = bad_checksum | malformed

BadPacket is Shown {
  fn text(self) -> Text {
    match self {
      :bad_checksum => "the packet is damaged, or was made for a different detector"
      :malformed => "the packet's checksum is right, but it doesn't describe a sweep"
    }
  }
}

// The bits that `put_number` takes.
pub fn number_bits(number: Count) -> Int {
  2 * (number + number_offset).bit_width() - shortest_number
}

// The bits that a field needs to tell this many choices apart.
pub fn choice_bits(choices: Int) -> Width {
  require 1 <= choices <= 1 << widest_field

  (choices - 1).bit_width()
}

// Writes into the caller's buffer, which has to have room. `position` counts bits.
pub data Writer { position: Size = 0 }

pub fn Writer.put(edit self, edit packet: [u8], value: Int, width: Width) {
  require 0 <= value < 1 << width

  for place in reverse 0..width {
    if @position % 8 == 0 { packet[@position / 8] = 0 }
    packet[@position / 8] |= u8((value >> place) & 1) << (7 - @position % 8)
    @position += 1
  }
}

pub fn Writer.put_number(edit self, edit packet: [u8], number: Count) {
  width = (number + number_offset).bit_width()
  @put(edit packet, 0, width - shortest_number)
  @put(edit packet, number + number_offset, width)
}

// Adds the checksum, and returns the packet's size in bytes.
pub fn Writer.seal(self, edit packet: [u8], fingerprint: u32) -> Size {
  end = (@position + 7) / 8
  packet.store_be32(end, crc.crc32(fingerprint, packet[..end]))
  end + checksum_bytes
}

pub type Reader { fields: bits.Reader }

pub fn Reader.new(packet: [u8], fingerprint: u32) -> Reader fails BadPacket {
  end = packet.size - checksum_bytes
  if end < 0 or packet.load_be32(end) != crc.crc32(fingerprint, packet[..end]) {
    fail :bad_checksum
  }

  Reader { fields: bits.reader(packet[..end]) }
}

// The bits that haven't been read.
pub spec fn Reader.remaining(self) -> Int { @fields.remaining() }

pub fn Reader.get(edit self, width: Width) -> Int fails BadPacket {
  claim if succeeds { 0 <= result < 1 << width }

  @fields.unsigned(width) catch _ { fail :malformed }
}

pub fn Reader.get_number(edit self) -> Count fails BadPacket {
  zeros = @fields.unary() catch _ { fail :malformed }
  if zeros > widest_field - shortest_number { fail :malformed }

  // The number's top bit has been read already, as the end of the zeros.
  width = zeros + shortest_number - 1
  Count.of((1 << width) + @get(width) - number_offset) else fail :malformed
}

// Checks that only the padding is left.
pub fn Reader.finish(edit self) fails BadPacket {
  if @fields.align() != 0 or @fields.remaining() > 0 { fail :malformed }
}
