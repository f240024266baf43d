test "bins are numbered by energy, then azimuth, then elevation" {
  detector = Detector(2, 3, 4, [5, 0, 5])
  expect detector.bins() == 24
  expect detector.bin(0, 0, 1) == 1 and detector.bin(0, 1, 0) == 4 and detector.bin(1, 2, 3) == 23
  expect detector.is_dead == List.filled_by(24, bin => bin == 0 or bin == 5)
}

test "an impossible detector is refused" {
  expect Detector(0, 1, 1) fails :empty_axis
  expect Detector(1, -1, -1) fails :empty_axis
  expect Detector(64, 64, 17) fails :too_many_bins
  expect Detector(Int.max_value(), Int.max_value(), 2) fails :too_many_bins
  expect Detector(2, 2, 2, [8]) fails :no_such_bin(8)
  expect Detector(2, 2, 2, [-1]) fails :no_such_bin(-1)
  expect Detector(1, 1, 2, [0, 1]) fails :no_live_bins
  expect Detector(64, 64, 16).bins() == max_bins
}

test "the fingerprint depends on the shape and on which bins are dead" {
  fingerprint = Detector(2, 3, 4, [1, 7]).fingerprint
  expect Detector(2, 3, 4, [7, 1]).fingerprint == fingerprint
  expect Detector(2, 4, 3, [1, 7]).fingerprint != fingerprint
  expect Detector(2, 3, 4, [1, 8]).fingerprint != fingerprint
}
