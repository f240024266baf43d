// The square-root scale on which a pool's count is sent.
//
// A count of n has a counting noise of √n, so finer steps than that would only send noise. Each
// level stands for a range of counts. Those below 16 have a level each, and the ranges then start
// at 16, 20, 25, 30, 36, 42, 49…, which are the quarter squares.

// This holds the sum of the largest sweep, which has 2^16 bins of 32 bits each.
pub type Count = Int where 0 <= it < 1 << 48

// The level of the largest Count.
pub const top_level = (1 << 25) + 7

pub type Level = Int where 0 <= it <= top_level

const first_rounded = 16

// Level 16 starts at 8² / 4, so the two parts of the scale meet.
const root_offset = 8

pub fn level_of(count: Count) -> Level {
  claim lowest(result) <= count <= highest(result)

  if count < first_rounded { count } else { (4 * count + 3).isqrt() + root_offset }
}

pub fn lowest(level: Level) -> Count {
  root = level - root_offset
  if level < first_rounded { level } else { root * root / 4 }
}

pub fn highest(level: Level) -> Count {
  claim result >= lowest(level)

  root = level + 1 - root_offset
  if level < first_rounded { level } else { root * root / 4 - 1 }
}

// The ranges don't overlap, so a decoded count tells which level was sent.
pub proof fn range_has_one_level(level: Level, count: Count) {
  require lowest(level) <= count <= highest(level)
  claim level_of(count) == level
}

// Whichever count of a level's range is decoded, it's within the counting noise of the true one.
pub proof fn rounding_is_within_noise(count: Count, decoded: Count) {
  require lowest(level_of(count)) <= decoded <= highest(level_of(count))
  claim (decoded - count) * (decoded - count) <= count
  claim if count < 16 { decoded == count }

  // Without these steps the proof only just passes, and an importer can miss it.
  if count >= first_rounded {
    half_root = (level_of(count) - root_offset) / 2
    range_is_narrow(level_of(count))
    square_is_at_most(decoded - count, half_root)
  }
}

proof fn range_is_narrow(level: Level) {
  spec half_root = (level - root_offset) / 2

  require level >= first_rounded

  claim highest(level) - lowest(level) <= half_root and half_root * half_root <= lowest(level)

  // An even root's range starts at half_root², and an odd one's at half_root² + half_root.
  cases (level - root_offset) % 2 == 0
}

proof fn square_is_at_most(off: Int, most: Int) {
  require -most <= off <= most
  claim off * off <= most * most
}
