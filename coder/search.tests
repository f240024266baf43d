import /tests/helpers/places { by_place }

fn first_offer(detector: Detector, counts: [u32], room: Int = 1000) -> Offer? {
  var partition = Partition(detector), search = Search(detector, 3.0)
  (region, _) = partition.start(counts)
  search.best_offer(partition, counts, region, room)
}

test "a step is cut at its edge, along any axis" {
  (detector, axis) = (Detector(5, 5, 5), each(0..3))
  counts = by_place(detector, (e, a, l) => if [e, a, l][axis] < 3 { u32(10) } else { 30 })
  offer = try first_offer(detector, counts)
  expect offer.split == :cut(axis, 3) and offer.inside == Tally { bins: 75, count: 750 }
}

test "one high or low bin is lifted out of a large pool" {
  detector = Detector(16, 16, 16)
  var counts = List.filled(detector.bins(), u32(50))
  counts[detector.bin(7, 9, 4)] = each(0, 110)
  offer = try first_offer(detector, counts)
  expect offer.split == :window([:around(7, 0), :around(9, 0), :around(4, 0)])
}

test "a beam that's faint at each energy is found by all of them together" {
  detector = Detector(16, 16, 16)
  var counts = List.filled(detector.bins(), u32(50))
  for energy in 0..16 { counts[detector.bin(energy, 9, 4)] = 65 }
  offer = try first_offer(detector, counts)
  expect offer.split == :window([:all, :around(9, 0), :around(4, 0)])
}

test "a window and a cut are found at the far end of the longest axis" {
  axis = each(0..3)
  var shape = [1; 3], covers: [Cover; 3] = [:all; 3]
  shape[axis] = 65_536
  covers[axis] = :around(65_530, 1)
  detector = Detector(shape[0], shape[1], shape[2])

  var counts = List.filled(65_536, u32(50))
  counts[65_529..=65_531].fill(90)
  expect first_offer(detector, counts)?.split == :window(covers)
  counts[65_529..].fill(90)
  expect first_offer(detector, counts)?.split == :cut(axis, 65_529)
}

test "a difference within noise isn't offered" {
  expect first_offer(Detector(2, 1, 1), [100, 145]) is none
  expect first_offer(Detector(2, 1, 1), [100, 155]) is not none
}

test "a dead bin is neither a dip nor a peak" {
  expect first_offer(Detector(4, 1, 1, [0]), [each(u32(0), 9999), 500, 500, 500]) is none
}

test "a split is offered only if it fits" {
  // It takes 1 + 2 bits, and pools of 7 and 9 bits replace one of 9.
  expect first_offer(Detector(2, 1, 1), [0, 400], 10)?.bits == 10
  expect first_offer(Detector(2, 1, 1), [0, 400], 9) is none
}

test "each part of a split is searched by itself" {
  counts: List<u32> = [0, 0, 900, 900, 100, 100, 100, 100]
  var partition = Partition(Detector(2, 2, 2)), search = Search(partition.detector, 3.0)
  (region, _) = partition.start(counts)
  (inside, rest) = partition.divide(proof_only(counts), region, Offer {
    split: :cut(0, 1),
    inside: Tally { bins: 4, count: 1800 },
    significance: 1.0,
    bits: 1,
  })

  expect search.best_offer(partition, counts, inside, 1000)?.split == :cut(1, 1)
  expect search.best_offer(partition, counts, rest, 1000) is none
}

test "a window is offered down to the last bit that it needs" {
  detector = Detector(8, 4, 4)
  var counts = List.filled(detector.bins(), u32(0))
  for energy in each(3, 0)..each(4, 8) { counts[detector.bin(energy, 2, 1)] = 3 }
  offer = try first_offer(detector, counts)
  expect offer.split is :window(_) and first_offer(detector, counts, offer.bits) == offer
}

test "a window that doesn't fit doesn't rule out a fainter one that does" {
  detector = Detector(1024, 1, 1)
  var counts = List.filled(1024, u32(1000))
  counts[500] = 4000
  counts[600] = 1500
  brighter = try first_offer(detector, counts)
  fainter = try first_offer(detector, counts, brighter.bits - 1)
  expect brighter.split == :window([:around(500, 0), :all, :all])
  expect fainter.split == :window([:around(600, 0), :all, :all])
}
