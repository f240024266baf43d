import crc
import ../../coder/detector { Detector }

// Makes a packet from 0s and 1s, which may have spaces between them.
pub fn packet_of(detector: Detector, fields: Str) -> List<u8> {
  digits = fields.replace(" ", "")
  var bytes = List.filled(digits.size.ceil_div(8), u8(0))
  for at, digit in digits.bytes {
    if digit == '1' { bytes[at / 8] |= u8(128) >> (at % 8) }
  }

  concat([bytes, crc.crc32(detector.fingerprint, bytes).be_bytes()])
}
