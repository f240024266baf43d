// Sends the largest detector's sweep through the built package, with from the least room to more
// than it can use. Every count is random, so the deepest tree has a pool for nearly every bin.
// That's done without a table of exposures, and with one. Then every bin is watched.

import flyby { Detector, Encoder }
import random
import /tests/helpers/tables { uneven_anodes, with_table }

fn main() {
  var rng = random.new(1)
  counts = List.filled_by(65_536, _ => u32.wrap(rng.next()))
  layout = Detector(64, 64, 16, [77])
  check(layout, List.filled(65_536, 1), counts)

  // These reach 65,520, and have no common divisor.
  table = uneven_anodes(layout).map(exposure => 504 * exposure - rng.below(2))
  check(with_table(layout, table), table, counts)

  var watched = List.filled_by(2 * 65_536, at => at % 65_536)
  rng.shuffle(edit watched)
  check_watched(layout, counts, watched)
  check_watched(with_table(layout, table), counts, watched)
}

// A watched bin takes at most 8 bytes, so the largest allowance has room for them all.
fn check_watched(detector: Detector, counts: [u32], watched: [Int]) {
  var encoder = Encoder(detector, 1 << 20), packet = List.filled(1 << 20, u8(0))
  in_order = Set.of(watched).keys().filter(bin => not detector.is_dead[bin])
  for allowance in [flyby.min_allowance, 8192, 1 << 20] {
    size = encoder.encode(counts, edit packet[..allowance], watched)
    sweep = flyby.decode(detector, packet[..size])
    if sweep.counts.sum() != in_order.sum(bin => Int(counts[bin])) { panic("the total is wrong") }
    for at, bin in in_order.first_items((allowance - flyby.min_allowance) / 8) {
      pool = sweep.pools[at]
      if pool.bins.size != 1 or pool.bins[0] != bin { panic("a watched bin was blended") }
      if (pool.count - counts[bin]).pow(2) > counts[bin] { panic("a watched bin's count is off") }
    }
  }
}

fn check(detector: Detector, table: [Int], counts: [u32]) {
  var encoder = Encoder(detector, 1 << 20), packet = List.filled(1 << 20, u8(0))
  for allowance in [flyby.min_allowance, 8192, 1 << 20] {
    size = encoder.encode(counts, edit packet[..allowance])
    sweep = flyby.decode(detector, packet[..size])
    if sweep.dead_total != counts[77] or sweep.counts[77] != 0 { panic("the dead bin is wrong") }
    if sweep.counts.sum() != counts.sum(count => Int(count)) - counts[77] {
      panic("the total is wrong")
    }

    for pool in sweep.pools {
      counted = pool.bins.sum(bin => Int(counts[bin]))
      decoded = pool.bins.sum(bin => sweep.counts[bin])
      if (decoded - counted).pow(2) > counted { panic("a pool is off by more than its noise") }
      if pool.exposure != pool.bins.sum(bin => table[bin]) { panic("a pool's exposure is wrong") }
      for bin in pool.bins {
        off = i128(sweep.counts[bin]) * pool.exposure - i128(pool.count) * table[bin]
        if off.abs() >= pool.exposure { panic("a bin is a whole count from its share") }
      }
    }

    numbered = flyby.decode(detector, packet[..size], Int.max_value())
    if numbered.pools != sweep.pools or numbered.counts.sum() != sweep.total {
      panic("the sweep's number changed more than its leftover counts")
    }

    // A split of this sweep takes under 10 bytes.
    if size < allowance - 10 and sweep.pools.size < 65_000 { panic("the packet has room to spare") }
  }
}
