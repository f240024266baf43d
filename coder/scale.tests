test level_of {
  0             => 0
  15            => 15
  16            => 16
  19            => 16
  20            => 17
  24            => 17
  25            => 18
  1_000_000     => 2008
  (1 << 48) - 1 => top_level
}

test "each range starts where the one before it ends" (level: Level) {
  expect level == top_level or lowest(level + 1) == highest(level) + 1
  expect level_of(lowest(level)) == level and level_of(highest(level)) == level
}
