test "bins are numbered by energy, then azimuth, then elevation" {
  detector = Detector(2, 3, 4, [5, 0, 5])
  expect detector.bins() == 24
  expect detector.bin(0, 0, 1) == 1 and detector.bin(0, 1, 0) == 4 and detector.bin(1, 2, 3) == 23
  expect detector.is_dead == List.filled_by(24, bin => bin == 0 or bin == 5)
}

test "an impossible detector is refused" {
  expect Detector(0, 1, 1) fails :empty_axis
  expect Detector(1, -1, -1) fails :empty_axis
  expect Detector(64, 64, 17) fails :too_many_bins
  expect Detector(Int.max_value(), Int.max_value(), 2) fails :too_many_bins
  expect Detector(2, 2, 2, [8]) fails :no_such_bin(8)
  expect Detector(2, 2, 2, [-1]) fails :no_such_bin(-1)
  expect Detector(1, 1, 2, [0, 1]) fails :no_live_bins
  expect Detector(64, 64, 16).bins() == max_bins
}

test "the fingerprint depends on the shape and on which bins are dead" {
  fingerprint = Detector(2, 3, 4, [1, 7]).fingerprint
  expect Detector(2, 3, 4, [7, 1]).fingerprint == fingerprint
  expect Detector(2, 4, 3, [1, 7]).fingerprint != fingerprint
  expect Detector(2, 3, 4, [1, 8]).fingerprint != fingerprint
}

test "a table is refused for its first value that's out of range" {
  expect Detector(
    4,
    1,
    1,
    [1],
    each([1, 0, 0, 4], [1, 0, 65_536, 0], [1, 0, -1, 4]),
  ) fails :bad_exposure(2)
  expect Detector(4, 1, 1, [1], [1, each(-1, 65_536), 3, 4]) fails :bad_exposure(1)
  expect Detector(2, 1, 1, exposures: [
    each(Int.min_value(), Int.max_value()),
    0,
  ]) fails :bad_exposure(0)
}

test "a table of the wrong length is refused, whatever its values" {
  table = List.filled(each(0, 3, 5), each(1, -1))
  expect Detector(4, 1, 1, [1], table) fails :wrong_number_of_exposures
  expect Detector(4, 1, 1, exposures: []) fails :wrong_number_of_exposures
}

test "a table is kept in its lowest terms, and a dead bin's exposure has no effect" {
  detector = Detector(4, 1, 1, [1], [2, each(0, 1, 65_535), 6, 8])
  expect detector.ratios == [1, 0, 3, 4] and detector.unit == 2
  expect detector == Detector(4, 1, 1, [1], [2, 0, 6, 8])
}

test "the fingerprint depends on a table's ratios alone" (values: [u8; 6], factor: u8, bin: u8) {
  var table = values.map(value => Int(value) + 1)
  fingerprint = Detector(3, 2, 1, exposures: table).fingerprint
  scaled = table.map(exposure => exposure * max(Int(factor), 1))
  expect Detector(3, 2, 1, exposures: scaled).fingerprint == fingerprint

  table[bin % 6] += 1
  expect Detector(3, 2, 1, exposures: table).fingerprint != fingerprint
}

test "equal exposures are the same as no table" {
  detector = Detector(4, 1, 1, [1], [7, each(0, 3, 7), 7, 7])
  expect detector.ratios is none and detector.fingerprint == Detector(4, 1, 1, [1]).fingerprint
}
