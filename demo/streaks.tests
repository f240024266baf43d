// A sum of numbered sweeps mustn't show a line or a box that wasn't counted.

import flyby { Detector, Encoder }
import random { Rng }
import /tests/helpers/numbers { steady_step }
import /tests/helpers/lines { Sum, line_from, lines_of_eight, scatter, steps }
import /tests/helpers/tables { drawn_table, uneven_anodes, with_table }
import /tests/helpers/packets { packet_for }
import /tests/helpers/places { all_bins, by_place, extents, live_bins, place_of }

test "the same faint packet doesn't add up to a diagonal streak" {
  set_time_limit(120s)
  (detector, table) = (Detector(32, 16, 8), List.filled(4096, 1))
  packet = packet_for(detector, List.filled_by(4096, bin => u32(bin % 9 == 0)))
  sweep = flyby.decode(detector, packet)
  expect packet.size == 8 and sweep.total == 456 and sweep.pools.size == 1

  var sum = Sum(detector)
  for number in 1000..2000 { sum.add(flyby.decode(detector, packet, number), table) }
  line = line_from(detector, detector.bin(13, 0, 0), [1, 2, 1])
  expect line.size == 8 and sum.share(line).to_fixed(1) == "890.6"
  expect 772 <= line.sum(bin => sum.counts[bin]) <= 1010
}

// Decodes one packet again and again, with numbers of any start and any steady step. That's the
// worst case, since only the number can then move its counts.
fn sums_of(
  detector: Detector,
  table: [Int],
  total: Int,
  sums: Size,
  sweeps: Size,
  edit rng: Rng,
) -> List<Sum> {
  // At this `sigmas`, it's one pool wherever the counts are.
  var counts = List.filled(detector.bins(), u32(0))
  counts[detector.is_dead.find(false) else panic("no live bin")] = u32(total)
  packet = packet_for(detector, counts, 64, sigmas: 1e6)

  first = Int.wrap(rng.next()) >> rng.between(1, 63)
  step = steady_step(live_bins(detector).size, edit rng)
  var added = List.filled(sums, Sum(detector))
  for at in 0..sums * sweeps {
    added[at / sweeps].add(flyby.decode(detector, packet, first + at * step), table)
  }

  added
}

test "no direction of line stands out on a detector of a real size, with or without a table" {
  set_time_limit(120s)
  (layout, total) = (Detector(32, 16, 8), each(41, 410, 1024, 2048))
  table = each(List.filled(4096, 1), uneven_anodes(layout))
  var rng = random.new(total)
  sums = sums_of(with_table(layout, table), table, total, 40, 5, edit rng)
  for step in steps() { expect scatter(lines_of_eight(layout, step), sums) <= 1.2 }
}

// Each energy and each azimuth has two clear bins. If every one of them always got just one count,
// the first energy's choice would settle all the others.
test "a table that's clear only along a diagonal doesn't add up to a streak there" {
  table = List.filled_by(32 * 33, bin => if bin % 34 < 2 { 65_535 } else { 1 })
  detector = Detector(32, 33, 1, exposures: table)
  var rng = random.new(1)
  sums = sums_of(detector, table, 32, 400, 1, edit rng)
  expect scatter([line_from(detector, 0, [1, 1, 0])], sums) <= 1.2
}

// Returns a detector, and its table. It may see well only along a slanting band or a lattice, which
// leaves the fewest ways to give each energy and angle its share. Its other bins are dead or dim.
fn drawn_detector(edit rng: Rng) -> (Detector, List<Int>) {
  shape = [[16, 20, 1], [16, 1, 20], [1, 16, 20], [10, 14, 2], [8, 6, 6], [32, 4, 2]][rng.below(6)]
  layout = Detector(shape[0], shape[1], shape[2])
  (kind, width, period) = (rng.below(4), rng.between(2, 4), rng.between(2, 4))
  is_clear = by_place(layout, (energy, azimuth, elevation) => {
    across = if layout.energies == 1 { elevation - azimuth } else { azimuth + elevation - energy }
    match kind {
      0 => true
      1 => across % period == 0
      else => 0 <= across < width
    }
  })

  var table = if rng.chance(0.6) {
    List.filled(layout.bins(), 65_535)
  } else {
    drawn_table(layout, edit rng)
  }

  var dead = List.filled_by(layout.bins(), bin => bin).filter(bin => not is_clear[bin])
  if rng.chance(0.5) {
    for bin in dead { table[bin] = 1 }
    dead.clear()
  }

  (Detector(shape[0], shape[1], shape[2], dead, table), table)
}

fn drawn_box(detector: Detector, edit rng: Rng) -> List<Size> {
  var bins = all_bins(detector)
  for axis, extent in reverse extents(detector) {
    (one, other) = (rng.below(extent), rng.below(extent))
    bins.retain(bin => min(one, other) <= place_of(detector, bin)[axis] <= max(one, other))
  }

  bins
}

test "no line or box stands out, whatever the table, the dead bins and the numbers" (seed: u32) {
  set_time_limit(120s)
  var rng = random.new(seed)
  (detector, table) = drawn_detector(edit rng)

  // Simple fractions of a count in the clearest bins are the likeliest to fall into a pattern.
  exposures = List.filled_by(table.size, bin => if detector.is_dead[bin] { 0 } else { table[bin] })
  full = exposures.sum() / (try exposures.max())
  total = if rng.chance(0.6) { full >> rng.between(1, 3) } else { rng.below(2 * full) }
  sums = sums_of(detector, table, total, 200, 4, edit rng)

  var sets = List.filled_by(100, _ => drawn_box(detector, edit rng))
  for step in steps() + List.filled_by(8, _ => [rng.between(3, 6), rng.between(-5, 5), 0]) {
    for _ in 0..20 {
      sets.push(line_from(detector, rng.below(detector.bins()), step))
    }
  }

  // Over 200 sums, counting noise would exceed this limit in under one set in a hundred million.
  for bins in sets {
    if sums[0].share(bins) >= 2.0 { expect scatter([bins], sums) <= 1.4 }
  }
}
