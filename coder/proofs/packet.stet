part of packet

proof fn zeros_are_zero(width: Int) {
  claim every bit in field(0, width) { bit == 0 }
}

proof fn fields_differ(a: Int, b: Int, width: Int) {
  require 0 <= width <= widest_field
  claim if 0 <= a < 1 << width and 0 <= b < 1 << width and field(a, width) == field(b, width) {
    a == b
  }

  decreases width

  if width > 0 { fields_differ(a / 2, b / 2, width - 1) }
}

proof fn number_is_field(bytes: [u8], at: Int, width: Int) {
  require 0 <= at, 0 <= width
  claim if at + width <= 8 * bytes.size {
    field(number_at(bytes, at, width), width) == first_bits(bytes, 8 * bytes.size)[at..at + width]
  }

  decreases width

  if width > 0 { number_is_field(bytes, at, width - 1) }
}

proof fn top_bit_is_first(rest: Int, width: Int) {
  require 0 <= width < widest_field, 0 <= rest < 1 << width
  claim field((1 << width) + rest, width + 1) == [1] + field(rest, width)
  decreases width

  if width > 0 { top_bit_is_first(rest / 2, width - 1) }
}

// A number's code is as the reader takes it: some zeros, a one, and the bits below that one.
proof fn number_code_parts(number: Count) {
  spec width = (number + number_offset).bit_width() - 1
  spec rest = number + number_offset - (1 << width)

  claim shortest_number - 1 <= width < widest_field and 0 <= rest < 1 << width
  claim number_code(number) == field(0, width + 1 - shortest_number) + [1] + field(rest, width)
  claim every bit in field(0, width + 1 - shortest_number) { bit == 0 }

  top_bit_is_first(rest, width)
}

proof fn halves(value: Int, place: Int) {
  require 0 <= value < 1 << widest_field, 0 <= place < widest_field
  claim value >> (place + 1) == (value >> place) / 2
}

proof fn sets_one_bit(byte: u8, bit: u8, place: Int, other: Int) {
  require bit <= 1, 0 <= place < 8, 0 <= other < 8, Int(byte >> place) % 2 == 0
  claim Int((byte | (bit << place)) >> other) % 2
    == if other == place { Int(bit) } else { Int(byte >> other) % 2 }
}

// A word of the next bits has as many leading zeros as come before the next one.
proof fn counts_zeros(reader: Reader, ahead: u64) {
  spec zeros = ahead.leading_zeros()

  require word_matches(ahead, reader.fields, reader.position, widest_field)

  claim every at in 0..min(widest_field, reader.remaining()) {
    if at <= zeros { reader.unread()[at] == Int(at == zeros) }
  }
}
