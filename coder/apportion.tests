fn apportioned(ratios: [u32], count: Count, number: Int?) -> List<Int> {
  bins = List.filled_by(ratios.size, bin => Size(bin))
  apportion(Detector(ratios.size, 1, 1), ratios, count, bins, count, number)
}

test "each bin is less than one from its share, and they add up" (
  first: u16,
  others: List<u16>,
  count: Count,
  number: Int?,
) {
  ratios = ([first] + others).map(ratio => max(u32(ratio), 1))
  (parts, whole) = (apportioned(ratios, count, number), ratios.sum(ratio => Int(ratio)))
  expect parts.size == ratios.size and parts.sum() == count
  for at, part in parts {
    expect (i128(part) * whole - i128(count) * ratios[at]).abs() < whole
  }
}

test "a whole share is exact" (number: Int?) {
  expect apportioned([1, 2, 3, 4], 1000, number) == [100, 200, 300, 400]
  expect apportioned([1, 4, 3], 2, number) is [1, 1, 0] | [0, 1, 1]
}

test "a share that's too small for the binary places is still met on average" {
  var rng = random.new(1), sum = 0
  for _ in 0..10_000 { sum += divide(1 << places, [1, 65_535, 65_535], edit rng)[0] }
  expect (sum - 2500).abs() <= 200
}
