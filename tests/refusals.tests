// A bad detector, setting or sweep is refused, for the first thing that's wrong with it.

import flyby { Detector, Encoder }
import ./helpers/skies { beam_of }

test "an impossible detector is refused" {
  expect Detector(0, 1, 1) fails :empty_axis
  expect Detector(1, -1, -1) fails :empty_axis
  expect Detector(64, 64, 17) fails :too_many_bins
  expect Detector(Int.max_value(), Int.max_value(), 2) fails :too_many_bins
  expect Detector(2, 2, 2, [8]) fails :no_such_bin(8)
  expect Detector(2, 2, 2, [-1]) fails :no_such_bin(-1)
  expect Detector(1, 1, 2, [0, 1]) fails :no_live_bins
  expect Detector(64, 64, 16).bins() == 65_536
}

test "a table is refused for its first value that's out of range" {
  expect Detector(
    4,
    1,
    1,
    [1],
    each([1, 0, 0, 4], [1, 0, 65_536, 0], [1, 0, -1, 4]),
  ) fails :bad_exposure(2)
  expect Detector(4, 1, 1, [1], [1, each(-1, 65_536), 3, 4]) fails :bad_exposure(1)
  expect Detector(2, 1, 1, exposures: [
    each(Int.min_value(), Int.max_value()),
    0,
  ]) fails :bad_exposure(0)
}

test "a table of the wrong length is refused, whatever its values" {
  table = List.filled(each(0, 3, 5), each(1, -1))
  expect Detector(4, 1, 1, [1], table) fails :wrong_number_of_exposures
  expect Detector(4, 1, 1, exposures: []) fails :wrong_number_of_exposures
}

test "bad settings are refused" {
  detector = Detector(2, 1, 1)
  expect Encoder(detector, each(Int.min_value(), 0, 32)) fails :allowance_too_small
  expect Encoder(detector, 40, each(-1.0, F64.nan(), F64.infinity())) fails :bad_sigmas
  expect Encoder(detector, Int.max_value()) succeeds
}

test "a refused sweep leaves the buffer alone" {
  var encoder = Encoder(Detector(2, 1, 1), 40), packet = [u8(9); 41]
  expect encoder.encode([1, 2, 3], edit packet[..40]) fails :wrong_number_of_counts
  expect encoder.encode([1, 2], edit packet[..32]) fails :allowance_too_small
  expect encoder.encode([1, 2], edit packet) fails :allowance_too_large
  expect packet.all(byte => byte == 9)
}

test "the first position that isn't in the detector is refused, after the other refusals" {
  var encoder = Encoder(Detector(32, 16, 8), 256), packet = [u8(9); 257]
  (counts, list) = (beam_of(7), [2602, 4096, -1])
  expect encoder.encode(counts, edit packet[..256], list) fails :no_such_watched_bin(4096)
  expect encoder.encode(counts, edit packet[..256], [-1]) fails :no_such_watched_bin(-1)
  expect encoder.encode(counts[..4095], edit packet[..256], list) fails :wrong_number_of_counts
  expect encoder.encode(counts, edit packet[..32], list) fails :allowance_too_small
  expect encoder.encode(counts, edit packet, list) fails :allowance_too_large

  too_long = List.filled_by(4097, bin => bin)
  expect encoder.encode(counts, edit packet[..256], too_long) fails :no_such_watched_bin(4096)
  expect packet.all(byte => byte == 9)
}
