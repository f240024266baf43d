fn sealed(fields: [u8]) -> List<u8> { concat([fields, crc.crc32(7, fields).be_bytes()]) }

test "the writer lays out fields as they were worked out by hand" {
  var writer = Writer {}, packet = [u8(255); 7]
  writer.put(edit packet, 1, 2)
  writer.put_number(edit packet, 3)
  writer.put(edit packet, 0, 0)
  writer.put_number(edit packet, 40)
  writer.put(edit packet, 1, 1)
  expect writer.seal(edit packet, 7) == 7
  expect packet == sealed([0b01_100011, 0b0_1001000, 0b1_0000000])
}

type Numbers = List<Count> where it.size <= 50

test "numbers read back, and take the bits that were budgeted" (numbers: Numbers) {
  var writer = Writer {}, packet = [u8(255); 604]
  for number in numbers { writer.put_number(edit packet, number) }
  expect writer.position == numbers.sum(number => number_bits(number))

  size = writer.seal(edit packet, 7)
  var reader = Reader(packet[..size], 7)
  for number in numbers { expect reader.get_number() == number }
  expect reader.finish() succeeds
}

test "a packet with the wrong checksum is refused" {
  expect Reader([], 0) fails :bad_checksum
  expect Reader([0, 0, 0], 0) fails :bad_checksum
  expect Reader(sealed([1, 2]), 8) fails :bad_checksum
}

test "a number that's cut short or too large is refused" {
  too_large: List<u8> = [0, 0, 0, 0, 0, 0b0001_1111, 255, 255, 255, 255, 255, 255]
  too_wide: List<u8> = [0, 0, 0, 0, 0, 0b0000_1000, 0, 0, 0, 0, 0, 0, 0]
  for fields in [[], [0], [0b0000_0001], too_large, too_wide] {
    packet = sealed(fields)
    var reader = Reader(packet, 7)
    expect reader.get_number() fails :malformed
  }
}

test "anything but padding after the last field is refused" {
  packet = if each(true, false) { sealed([0b100000_01]) } else { sealed([0b100000_00, 0]) }
  var reader = Reader(packet, 7)
  expect reader.get_number() == 0
  expect reader.finish() fails :malformed
}

test "a whole byte of zeros isn't padding" {
  packet = sealed([0b1010_1010, 0])
  var reader = Reader(packet, 7)
  expect reader.get(8) == 0b1010_1010
  expect reader.finish() fails :malformed
}
