// The tests' ways to make a packet, and to send a sweep home.

import crc
import flyby { Detector, Encoder, Sweep }

// Without `sigmas`, the encoder has the package's own default, so that the tests check that too.
pub fn encoder_for(detector: Detector, max_allowance: Size, sigmas: F64?) -> Encoder {
  chosen = sigmas else return Encoder(detector, max_allowance)
  Encoder(detector, max_allowance, chosen)
}

// Encodes a sweep with a new encoder.
pub fn packet_for(
  detector: Detector,
  counts: [u32],
  allowance: Size = 256,
  watched: [Int] = [],
  sigmas: F64? = none,
) -> List<u8> {
  var encoder = encoder_for(detector, allowance, sigmas)

  // The buffer isn't clear, since one that's reused wouldn't be.
  var packet = List.filled(allowance, u8(255))
  packet.truncate(encoder.encode(counts, edit packet, watched))
  packet
}

// What the ground decodes from that packet.
pub fn sent(
  detector: Detector,
  counts: [u32],
  allowance: Size = 256,
  watched: [Int] = [],
  sigmas: F64? = none,
  number: Int? = none,
) -> Sweep {
  flyby.decode(detector, packet_for(detector, counts, allowance, watched, sigmas), number)
}

// Makes a packet from 0s and 1s, which may have spaces between them.
pub fn packet_from_bits(detector: Detector, fields: Str) -> List<u8> {
  digits = fields.replace(" ", "")
  var bytes = List.filled(digits.size.ceil_div(8), u8(0))
  for at, digit in digits.bytes {
    if digit == '1' { bytes[at / 8] |= u8(128) >> (at % 8) }
  }

  concat([bytes, crc.crc32(detector.fingerprint, bytes).be_bytes()])
}

// The fields of a packet for `Detector(3, 1, 2, [2, 3])`: a total of 12, 3 in dead bins, and a cut
// at energy 1 between pools of 2 and 10.
pub const two_pools = "101100 100011  1 00 0  0 100010  0 101010"
