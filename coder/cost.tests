test "no split adds less than the least overhead" (count: Count, inside: Count) {
  part = inside % (count + 1)
  expect overhead(count, each(0, part, count / 2, count)) >= least_overhead(count)
}
