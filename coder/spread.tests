import /tests/helpers/places { all_bins, extents, place_of }

fn spread_over(detector: Detector, count: Count, phase: Size) -> List<Int> {
  spread(detector, count, all_bins(detector), phase)
}

test "a pool's bins differ by at most one" (last: u8, count: Count, phase: Size) {
  size = Int(last) + 1
  counts = spread_over(Detector(size, 1, 1), count, phase)
  expect counts.sum() == count
  expect counts.all(each => each == count / size or each == count / size + 1)
}

test "leftover counts go to different bins, in a pool of any size" {
  for size in 1..=65_536 { expect scattering_stride(size).gcd(size) == 1 }
  size = each(4096, 30_030, 65_535, 65_536)
  expect spread_over(Detector(size, 1, 1), size - 1, 12_345).all(count => count <= 1)
}

test "a thin background doesn't pile up at one energy or angle" {
  detector = Detector(32, 16, 8)
  counts = spread_over(detector, 512, each(0, 512, 1001))
  for axis, extent in extents(detector) {
    var sums = List.filled(extent, 0)
    for bin, count in counts { sums[place_of(detector, bin)[axis]] += count }
    expect sums.all(sum => (sum - 512 / extent).abs() <= 2)
  }
}

// A bin's share is about 2.5. A stride that bunches up gives some bins none, and others 10.
test "a thin background evens out beside a beam that varies, in a pool of any size" {
  size = each(4000..4096)
  var sums = List.filled(size, 0)
  for total in 100_000..101_000 {
    first = phase_for(10, size, total)
    for turn in first..first + 10 { sums[turn % size] += 1 }
  }

  expect sums.all(sum => 1 <= sum <= 5)
}
