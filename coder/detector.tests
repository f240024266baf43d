test "bins are numbered by energy, then azimuth, then elevation" {
  detector = Detector(2, 3, 4, [5, 0, 5])
  expect detector.bins() == 24
  expect detector.bin(0, 0, 1) == 1 and detector.bin(0, 1, 0) == 4 and detector.bin(1, 2, 3) == 23
  expect detector.is_dead == List.filled_by(24, bin => bin == 0 or bin == 5)
}

test "a bin's place gives its position back" {
  (detector, bin) = (Detector(2, 3, 4), each(0..24))
  (energy, azimuth, elevation) = detector.place(bin)
  expect detector.bin(energy, azimuth, elevation) == bin
}

test "the fingerprint depends on the shape and on which bins are dead" {
  fingerprint = Detector(2, 3, 4, [1, 7]).fingerprint
  expect Detector(2, 3, 4, [7, 1]).fingerprint == fingerprint
  expect Detector(2, 4, 3, [1, 7]).fingerprint != fingerprint
  expect Detector(2, 3, 4, [1, 8]).fingerprint != fingerprint
}

test "a table is kept in its lowest terms, and a dead bin's exposure has no effect" {
  detector = Detector(4, 1, 1, [1], [2, each(0, 1, 65_535), 6, 8])
  expect detector.ratios == [1, 0, 3, 4] and detector.unit == 2
  expect detector == Detector(4, 1, 1, [1], [2, 0, 6, 8])
}

test "the fingerprint depends on a table's ratios alone" (values: [u8; 6], factor: u8, bin: u8) {
  var table = values.map(value => Int(value) + 1)
  fingerprint = Detector(3, 2, 1, exposures: table).fingerprint
  scaled = table.map(exposure => exposure * max(Int(factor), 1))
  expect Detector(3, 2, 1, exposures: scaled).fingerprint == fingerprint

  table[bin % 6] += 1
  expect Detector(3, 2, 1, exposures: table).fingerprint != fingerprint
}

test "equal exposures are the same as no table" {
  detector = Detector(4, 1, 1, [1], [7, each(0, 3, 7), 7, 7])
  expect detector.ratios is none and detector.fingerprint == Detector(4, 1, 1, [1]).fingerprint
}
