// The bits that pools and splits add to a packet.

import ./packet { number_bits }
import ./scale { Count, level_of }

// The cheapest pool is its mark and the shortest number.
pub const min_pool_bits = 7

// The cheapest split is its mark and its kind, as for a cut between two bins.
pub const min_split_bits = 3

// No buffer has more bits than this, since no Size is over 2^56. So a sum of bits fits in an Int.
pub const max_packet_bits = 8 << 56

// The bits that a pool takes: one to say that it isn't split, and its level.
pub fn pool_bits(count: Count) -> Int {
  claim min_pool_bits <= result <= 47

  1 + number_bits(level_of(count))
}

// What a split adds besides its own bits: a bit that marks it, and two pools in the place of one.
pub fn overhead(count: Count, inside: Count) -> Int {
  require inside <= count
  claim never panics

  1 + pool_bits(inside) + pool_bits(count - inside) - pool_bits(count)
}

// One of the two pools has at least half of the count.
pub fn least_overhead(count: Count) -> Int {
  1 + pool_bits(0) + pool_bits(count / 2) - pool_bits(count)
}
