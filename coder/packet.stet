// Writes and reads a packet's fields, highest bit first, and checks its framing.
//
// A packet is its fields, then zeros up to a whole byte, and then a big-endian CRC-32 of those
// bytes that starts from the detector's fingerprint.

part proofs/packet

import crc
import cursor/bits { bit_at, number_at, word_matches }
import ./scale { Count }

pub const checksum_bytes = 4

// A number is sent as an Exp-Golomb code of order 5: add 32, and write that in binary, after a zero
// for each bit that it has beyond six. So numbers below 32 take 6 bits, and each doubling adds 2.
const number_offset = 32
const shortest_number = 6

// The most bits in one field, which is what the largest Count has once the offset is added.
const widest_field = 49

pub type Width = Int where 0 <= it <= widest_field

// `bad_checksum` means damage on the way, or a Detector that differs from the spacecraft's.
// `malformed` means that the checksum is right, but no encoder could have written the packet.
pub type BadPacket = bad_checksum | malformed

BadPacket is Shown {
  fn text(self) -> Text {
    match self {
      :bad_checksum => "the packet is damaged, or was made for a different detector"
      :malformed => "the packet's checksum is right, but it doesn't describe a sweep"
    }
  }
}

// The bits that `put_number` takes.
pub fn number_bits(number: Count) -> Int {
  claim result == number_code(number).size
  claim shortest_number <= result <= 2 * widest_field - shortest_number

  2 * (number + number_offset).bit_width() - shortest_number
}

// The bits that a field needs to tell this many choices apart.
pub fn choice_bits(choices: Int) -> Width {
  require 1 <= choices <= 1 << widest_field

  (choices - 1).bit_width()
}

// A number's lowest `width` bits, highest first.
pub spec fn field(value: Int, width: Int) -> [Int] {
  decreases width
  claim result.size == max(width, 0)

  if width <= 0 { [] } else { field(value / 2, width - 1) + [value % 2] }
}

pub spec fn number_code(number: Count) -> [Int] {
  width = (number + number_offset).bit_width()
  field(0, width - shortest_number) + field(number + number_offset, width)
}

// The first `count` bits of some bytes.
spec fn first_bits(bytes: [u8], count: Int) -> [Int] {
  opaque

  claim result.size == max(count, 0)
  claim every at in 0..count { result[at] == bit_at(bytes, at) }

  range_list(0, count).map(at => bit_at(bytes, at))
}

// The zeros that follow some fields.
pub spec fn padding(fields: [Int]) -> [Int] { field(0, 7 - (fields.size + 7) % 8) }

pub spec fn has_checksum(packet: [u8], fingerprint: u32) -> Bool {
  end = packet.size - checksum_bytes
  end >= 0 and packet.load_be32(end) == crc.crc32(fingerprint, packet[..end])
}

// The bits before the checksum.
pub spec fn payload(packet: [u8]) -> [Int] {
  end = max(packet.size - checksum_bytes, 0)
  first_bits(packet[..end], 8 * end)
}

// Whether the packet is these fields, their padding and their checksum.
pub spec fn is_packet_of(packet: [u8], fields: [Int], fingerprint: u32) -> Bool {
  has_checksum(packet, fingerprint) and payload(packet) == fields + padding(fields)
}

// Writes into the caller's buffer, which has to have room. `position` counts bits.
pub data Writer { position: Size = 0 }

pub spec fn Writer.written(self, packet: [u8]) -> [Int] { first_bits(packet, @position) }

// Whether an earlier writer became this one by writing these bits.
pub spec fn Writer.has_put(self, packet: [u8], earlier: Writer, before: [u8], bits: [Int]) -> Bool {
  @position == earlier.position + bits.size
    and @can_put(packet, 0)
    and @written(packet) == earlier.written(before) + bits
}

// Whether the buffer has room for more bits, and the rest of the current byte is clear for them.
pub spec fn Writer.can_put(self, packet: [u8], more: Int) -> Bool {
  @position + more <= 8 * packet.size
    and every at in @position..(@position + 7) / 8 * 8 { bit_at(packet, at) == 0 }
}

pub fn Writer.put(edit self, edit packet: [u8], value: Int, width: Width) {
  require 0 <= value < 1 << width
  proved require @can_put(packet, width)
  claim never panics
  claim @has_put(packet, old self, old packet, field(value, width))

  for place in reverse 0..width {
    invariant @written(packet)
      == (old self).written(old packet) + field(value >> place, width - place)

    proof halves(value, place)
    @put_bit(edit packet, u8((value >> place) & 1))
  }
}

inline fn Writer.put_bit(edit self, edit packet: [u8], bit: u8) {
  proved require bit <= 1 and @can_put(packet, 1)
  claim @has_put(packet, old self, old packet, [Int(bit)])

  if @position % 8 == 0 { packet[@position / 8] = 0 }
  spec before = packet
  packet[@position / 8] |= bit << (7 - @position % 8)
  prove every at in 0..8 * packet.size {
    bit_at(packet, at) == if at == @position { Int(bit) } else { bit_at(before, at) }
  } by {
    sets_one_bit(before[@position / 8], bit, 7 - @position % 8, 7 - at % 8)
  }

  @position += 1
}

pub fn Writer.put_number(edit self, edit packet: [u8], number: Count) {
  proved require @can_put(packet, number_bits(number))
  claim never panics
  claim @has_put(packet, old self, old packet, number_code(number))

  width = (number + number_offset).bit_width()
  @put(edit packet, 0, width - shortest_number)
  @put(edit packet, number + number_offset, width)
}

// Adds the checksum, and returns the packet's size in bytes.
pub fn Writer.seal(self, edit packet: [u8], fingerprint: u32) -> Size {
  proved require @can_put(packet, 8 * checksum_bytes)
  claim never panics
  claim result <= packet.size and is_packet_of(packet[..result], @written(old packet), fingerprint)

  end = (@position + 7) / 8
  packet.store_be32(end, crc.crc32(fingerprint, packet[..end]))
  proof zeros_are_zero(8 * end - @position)
  end + checksum_bytes
}

// `position` counts bits.
pub type Reader { fields: [u8], position: Size = 0 } where position <= 8 * fields.size

pub fn Reader.new(packet: [u8], fingerprint: u32) -> Reader fails BadPacket {
  claim succeeds == has_checksum(packet, fingerprint)
  claim if succeeds { result.unread() == payload(packet) }

  end = packet.size - checksum_bytes
  if end < 0 or packet.load_be32(end) != crc.crc32(fingerprint, packet[..end]) {
    fail :bad_checksum
  }

  Reader { fields: packet[..end] }
}

// The bits that haven't been read.
pub spec fn Reader.unread(self) -> [Int] {
  opaque

  claim result.size == @remaining()

  first_bits(@fields, 8 * @fields.size)[@position..]
}

pub spec fn Reader.remaining(self) -> Int { 8 * @fields.size - @position }

pub spec fn Reader.starts_with(self, bits: [Int]) -> Bool { bits.is_prefix_of(@unread()) }

// Whether an earlier reader became this one by reading these bits.
pub spec fn Reader.has_read(self, earlier: Reader, bits: [Int]) -> Bool {
  earlier.unread() == bits + @unread()
}

pub fn Reader.get(edit self, width: Width) -> Int fails BadPacket {
  claim succeeds == (width <= old @remaining())
  claim if succeeds {
    0 <= result < 1 << width and @has_read(old self, field(result, width))
  }

  claim every value in 0..1 << width {
    if (old self).starts_with(field(value, width)) { succeeds and result == value }
  } by {
    fields_differ(value, number_at(@fields, old @position, width), width)
  }

  proof number_is_field(@fields, @position, width)
  var cursor = bits.reader(@fields)
  cursor.skip(@position) catch _ { never }
  value = cursor.unsigned(width) catch _ { fail :malformed }
  @position += width
  value
}

pub fn Reader.get_number(edit self) -> Count fails BadPacket {
  claim @remaining() <= old @remaining()
  claim every number: Count {
    if (old self).starts_with(number_code(number)) {
      succeeds and result == number and @has_read(old self, number_code(number))
    }
  }

  ahead = bits.peek_at(@fields, @position)
  zeros = ahead.leading_zeros()
  proof counts_zeros(self, ahead)
  prove every number: Count {
    if @starts_with(number_code(number)) {
      zeros == (number + number_offset).bit_width() - shortest_number
    }
  } by {
    number_code_parts(number)
  }

  if zeros > widest_field - shortest_number { fail :malformed }

  // The number's top bit is read here, as the end of the zeros.
  _ = @get(zeros + 1)
  width = zeros + shortest_number - 1
  Count.of((1 << width) + @get(width) - number_offset) else fail :malformed
}

// Checks that only the padding is left.
pub fn Reader.finish(edit self) fails BadPacket {
  claim every width in 0..8 {
    if old @unread() == field(0, width) { succeeds }
  }

  left = 8 * @fields.size - @position
  if left >= 8 or @get(left) != 0 { fail :malformed }
}
