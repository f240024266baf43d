// A bad detector, setting or sweep is refused for the first thing that's wrong with it, and each
// refusal says what that is.

import flyby { Detector, Encoder, decode }
import ./helpers/packets { packet_for }
import ./helpers/skies { beam_of }

test "an impossible detector is refused" {
  expect Detector(0, 1, 1) fails :empty_axis
  expect Detector(1, -1, -1) fails :empty_axis
  expect Detector(64, 64, 17) fails :too_many_bins
  expect Detector(Int.max_value(), Int.max_value(), 2) fails :too_many_bins
  expect Detector(2, 2, 2, [8]) fails :no_such_bin(8)
  expect Detector(2, 2, 2, [-1]) fails :no_such_bin(-1)
  expect Detector(1, 1, 2, [0, 1]) fails :no_live_bins
  expect Detector(64, 64, 16).bins() == 65_536
}

test "a table is refused for its first value that's out of range" {
  expect Detector(
    4,
    1,
    1,
    [1],
    each([1, 0, 0, 4], [1, 0, 65_536, 0], [1, 0, -1, 4]),
  ) fails :bad_exposure(2)
  expect Detector(4, 1, 1, [1], [1, each(-1, 65_536), 3, 4]) fails :bad_exposure(1)
  expect Detector(2, 1, 1, exposures: [
    each(Int.min_value(), Int.max_value()),
    0,
  ]) fails :bad_exposure(0)
}

test "a table of the wrong length is refused, whatever its values" {
  table = List.filled(each(0, 3, 5), each(1, -1))
  expect Detector(4, 1, 1, [1], table) fails :wrong_number_of_exposures
  expect Detector(4, 1, 1, exposures: []) fails :wrong_number_of_exposures
}

test "bad settings are refused" {
  detector = Detector(2, 1, 1)
  expect Encoder(detector, each(Int.min_value(), 0, 32)) fails :allowance_too_small
  expect Encoder(detector, 40, each(-1.0, F64.nan(), F64.infinity())) fails :bad_sigmas
  expect Encoder(detector, Int.max_value()) succeeds
}

test "a refused sweep leaves the buffer alone" {
  var encoder = Encoder(Detector(2, 1, 1), 40), packet = [u8(9); 41]
  expect encoder.encode([1, 2, 3], edit packet[..40]) fails :wrong_number_of_counts
  expect encoder.encode([1, 2], edit packet[..32]) fails :allowance_too_small
  expect encoder.encode([1, 2], edit packet) fails :allowance_too_large
  expect packet.all(byte => byte == 9)
}

test "the first position that isn't in the detector is refused, after the other refusals" {
  var encoder = Encoder(Detector(32, 16, 8), 256), packet = [u8(9); 257]
  (counts, list) = (beam_of(7), [2602, 4096, -1])
  expect encoder.encode(counts, edit packet[..256], list) fails :no_such_watched_bin(4096)
  expect encoder.encode(counts, edit packet[..256], [-1]) fails :no_such_watched_bin(-1)
  expect encoder.encode(counts[..4095], edit packet[..256], list) fails :wrong_number_of_counts
  expect encoder.encode(counts, edit packet[..32], list) fails :allowance_too_small
  expect encoder.encode(counts, edit packet, list) fails :allowance_too_large

  too_long = List.filled_by(4097, bin => bin)
  expect encoder.encode(counts, edit packet[..256], too_long) fails :no_such_watched_bin(4096)
  expect packet.all(byte => byte == 9)
}

fn refusal_of<E: Shown>(call: fn() fails E) -> Text {
  call() catch refusal { return "{refusal}" }
  "it wasn't refused"
}

test "a bad layout is refused before a bad table, and says what's wrong" {
  expect refusal_of(() => { _ = Detector(0, 1, 1, [9], []) })
    == "a detector needs at least one energy, one azimuth and one elevation"
  expect refusal_of(() => { _ = Detector(64, 64, 17, [-1], []) })
    == "a detector can have at most 65536 bins"
  expect refusal_of(() => { _ = Detector(2, 1, 1, [0, 1, 2], []) })
    == "bin 2 is listed as dead, but the detector has no such bin"
  expect refusal_of(() => { _ = Detector(2, 1, 1, [0, 1], []) })
    == "every bin of the detector is dead"
}

test "the refusal of a table says what's wrong" {
  expect refusal_of(() => { _ = Detector(2, 1, 1, exposures: [0]) })
    == "a table has to have one exposure for each bin, dead or live"
  expect refusal_of(() => { _ = Detector(2, 1, 1, exposures: [1, 0]) })
    == "bin 1 needs an exposure from 1 to 65535, or 0 if it's dead"
}

test "the refusal of a setting or a sweep says what's wrong" {
  detector = Detector(2, 1, 1)
  expect refusal_of(() => { _ = Encoder(detector, 32, -1.0) })
    == "a packet needs an allowance of at least 33 bytes"
  expect refusal_of(() => { _ = Encoder(detector, 33, -1.0) })
    == "sigmas has to be a finite number that isn't negative"
  expect refusal_of(() => { _ = packet_for(detector, [5]) })
    == "a sweep has to have one count for each bin, dead or live"
  expect refusal_of(() => { _ = packet_for(detector, [5, 6], watched: [2]) })
    == "bin 2 is watched, but the detector has no such bin"
}

test "the refusal of a packet says what's wrong" {
  detector = Detector(2, 1, 1)
  expect refusal_of(() => { _ = decode(detector, [0, 0, 0, 0, 0]) })
    == "the packet is damaged, or was made for a different detector"
  expect refusal_of(() => { _ = decode(detector, [0x00, 0x4f, 0xfe, 0xfa, 0x83]) })
    == "the packet's checksum is right, but it doesn't describe a sweep"
}
