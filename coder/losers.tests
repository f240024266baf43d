import ./sums { pack_bin }

fn pair(count: u32) -> PackedTally { pack_bin(count) + pack_bin(0) }

test "a tally is ruled out only between two losers with as many bins, until the next pool" {
  var losers = Losers(3)
  losers.add(pair(9))
  losers.add(pair(5))
  count = each(u32(0), 4, 5, 7, 9, 10)
  expect losers.has(pair(count)) == (5 <= count <= 9)
  expect not losers.has(pack_bin(count))

  losers.clear(2)
  expect not losers.has(pair(count))
}
