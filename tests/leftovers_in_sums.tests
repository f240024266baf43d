// A pool's leftover counts don't build up in any bin, line or box when sweeps are added together.
// Sweeps with no number or with the same one come first, and then those with their own numbers.
// coder/spread.tests and coder/apportion.tests try the two methods by themselves.

import flyby { Detector, Encoder, decode, min_allowance }
import random { Rng }
import /demo/sky { observe }
import ./helpers/detectors { small_detector }
import ./helpers/leftovers { flat, high_sigmas, share_of }
import ./helpers/lines { Sum, line_from, lines_of_eight, scatter, steps }
import ./helpers/packets { packet_for, packet_from_bits, sent }
import ./helpers/places { all_bins, bins_where, by_place, extents, live_bins, place_of }
import ./helpers/tables { drawn_table, uneven_anodes, with_table }

test "a pool with all the counts favors no bin, over any run of totals" (seed: u32) {
  var rng = random.new(seed)
  detector = small_detector([6, 4, 3], edit rng, least_live: 2)
  (bins, first) = (live_bins(detector), rng.below(1 << rng.below(32)))
  var sums = List.filled(bins.size, 0)
  for total in first..first + 40 {
    sweep = sent(detector, flat(detector, bins, total), 64, sigmas: high_sigmas)
    for at, bin in bins { sums[at] += sweep.counts[bin] }
    expect sums.all(sum => (sum - sums[0]).abs() <= 1)
  }
}

test "four bins that counted the same over many sweeps are decoded the same" {
  detector = Detector(4, 1, 1)
  var sums = [0; 4]
  for total in 0..64 {
    // The bins take turns to count the odd ones, so each counts 2,016 in all.
    for first in 0..4 {
      counts = List.filled_by(4, bin => u32((total + (first + bin) % 4) / 4))
      for bin, count in sent(detector, counts, 40).counts { sums[bin] += count }
    }
  }

  expect sums == [2016; 4]
}

test "a leftover count moves with the total, to each of a pool's bins in turn" {
  // A pool of four bins has one count, and a pool of one bin has the rest.
  detector = Detector(5, 1, 1)
  var sums = [0; 4]
  for rest in 8..12 {
    (total, level) = ((32 + rest + 1).to_radix(2, 6), (32 + rest).to_radix(2, 6))
    sweep =
      decode(detector, packet_from_bits(detector, "{total} 100000  1 00 11  0 100001  0 {level}"))
    for bin in 0..4 { sums[bin] += sweep.counts[bin] }
  }

  expect sums == [1, 1, 1, 1]
}

test "a pool whose count stays the same favors no bin, as a beam beside it brightens" (seed: u32) {
  var rng = random.new(seed)
  detector = small_detector([6, 4, 3], edit rng, least_live: 2)
  var bins = live_bins(detector)
  beam = bins.remove(rng.below(bins.size))
  var counts = flat(detector, bins, rng.below(16)), sums = List.filled(bins.size, 0)
  counts[beam] = u32(rng.between(100_000, 1 << 31))
  for _ in bins {
    counts[beam] += 1
    sweep = sent(detector, counts, 64, sigmas: high_sigmas)
    for at, bin in bins { sums[at] += sweep.counts[bin] }
  }

  expect sums.all(sum => sum == sums[0])
}

// The mean is the worst for this, as every other bin gets a leftover count in each sweep.
test "leftover counts don't build up in the same bins when sweeps are added together" {
  detector = Detector(32, 16, 8)
  var rng = random.new(1), rates = List.filled(detector.bins(), each(0.5, 10.5))
  var sums = List.filled(detector.bins(), 0)
  beam = detector.bin(20, 5, 2)
  if each(false, true) { rates[beam] = 900.0 }
  for _ in 0..100 {
    sweep = sent(detector, observe(rates, edit rng), min_allowance)
    pool = try sweep.pools.max_by(pool => pool.bins.size)
    for bin in pool.bins { sums[bin] += sweep.counts[bin] - pool.count / pool.bins.size }
  }

  // Tossing a coin for each would give 50, give or take 5. A fixed pattern gives 0 or 100.
  sums.remove(beam)
  expect sums.all(sum => 25 <= sum <= 75)
}

// Sweeps share a number when a frame's count wraps around.
test "a pool favors no bin by more than noise, if the sweeps share a number" (seed: u32) {
  set_time_limit(120s)
  var rng = random.new(seed)
  detector = small_detector([6, 4, 3], edit rng, least_live: 2)
  (bins, first) = (live_bins(detector), rng.below(1 << rng.below(32)))
  var leftovers = List.filled(bins.size, 0)
  for total in first..first + 400 {
    sweep = sent(detector, flat(detector, bins, total), 64, sigmas: high_sigmas, number: Int(seed))
    for at, bin in bins { leftovers[at] += sweep.counts[bin] - total / bins.size }
  }

  fair = leftovers.sum() / bins.size
  expect leftovers.all(sum => (sum - fair).abs() <= 4 * fair.isqrt())
}

test "sweeps whose totals differ favor no bin over its share, without numbers or with the same one" {
  (table, number) = ([1, 2, 7], each(none, 5))
  detector = Detector(3, 1, 1, exposures: table)
  var sums = [0; 3]

  // The shares always end in 0.4, 0.8 and 0.8.
  for tens in 0..1000 {
    counts = [u32(tens), u32(2 * tens + 1), u32(7 * tens + 3)]
    sweep = sent(detector, counts, 64, sigmas: high_sigmas, number: number)
    for bin, count in sweep.counts { sums[bin] += count - tens * table[bin] }
  }

  for bin, fair in [400, 800, 2800] { expect (sums[bin] - fair).abs() <= 80 }
}

// Steps that are round numbers, or multiples of a pool's size, are the likeliest to keep in step.
fn steady_step(pool_size: Int, edit rng: Rng) -> Int {
  step = match rng.below(4) {
    0 => 1 << rng.below(53)
    1 => Int(10).pow(rng.below(16))
    2 => pool_size * rng.between(1, 1000)
    else => rng.between(1, 1 << rng.below(53))
  }

  if rng.chance(0.2) { -step } else { step }
}

// The worst case is a packet that never changes, since only the number can then move its counts.
fn expect_numbers_favor_no_bin(detector: Detector, table: [Int], edit rng: Rng) {
  var bins = live_bins(detector)
  stuck = if rng.chance(0.5) { bins.remove(rng.below(bins.size)) } else { none }
  var counts = flat(detector, bins, rng.below(4 * bins.size) >> rng.below(5))
  if stuck is some(bin) { counts[bin] = 65_535 }
  packet = packet_for(detector, counts, 64)

  (first, step) = (Int.wrap(rng.next()) >> rng.between(1, 63), steady_step(bins.size, edit rng))
  var sums = List.filled(detector.bins(), 0)
  for at in 0..1000 {
    for bin, count in decode(detector, packet, first + at * step).counts { sums[bin] += count }
  }

  // Counting noise would exceed this limit in under one bin in ten million.
  for pool in decode(detector, packet).pools {
    for bin in pool.bins {
      share = share_of(pool, table[bin])
      leftovers = 1000.0 * (share - share.floor())
      expect (F64(sums[bin]) - 1000.0 * share).abs() <= 3.0 + 6.0 * leftovers.sqrt()
    }
  }
}

test "numbered sweeps favor no bin, whatever their start and their step" (seed: u32) {
  set_time_limit(120s)
  var rng = random.new(seed)
  detector = small_detector([6, 4, 3], edit rng, least_live: 2)
  expect_numbers_favor_no_bin(detector, List.filled(detector.bins(), 1), edit rng)
}

test "numbered sweeps favor no bin over its share, whatever the table" (seed: u32) {
  set_time_limit(120s)
  var rng = random.new(seed)
  layout = small_detector([6, 4, 3], edit rng, least_live: 2)
  table = drawn_table(layout, edit rng)
  expect_numbers_favor_no_bin(with_table(layout, table), table, edit rng)
}

fn add_to(edit sums: [Int], counts: [Int]) {
  for bin, count in counts { sums[bin] += count }
}

fn four_lone_counts(detector: Detector) -> List<u32> {
  var counts = List.filled(detector.bins(), u32(0))
  for (energy, azimuth, elevation) in [(3, 2, 1), (12, 13, 6), (20, 6, 4), (29, 9, 2)] {
    counts[detector.bin(energy, azimuth, elevation)] = 1
  }

  counts
}

test "the same faint packet doesn't add up to beams" {
  set_time_limit(120s)
  (detector, step) = (Detector(32, 16, 8), each(1, 4096))
  packet = packet_for(detector, four_lone_counts(detector))
  var sums = List.filled(4096, 0)
  for at in 0..4000 {
    sweep = decode(detector, packet, at * step)
    expect sweep.total == 4 and sweep.pools.size == 1
    add_to(edit sums, sweep.counts)
  }

  expect sums.sum() == 16_000 and (try sums.max()) <= 24
}

test "every 64th sweep of a faint, noisy sky doesn't add up to beams" {
  set_time_limit(120s)
  (detector, rates) = (Detector(32, 16, 8), List.filled(4096, 40.0 / 4096.0))
  var encoder = Encoder(detector, 256), packet = [u8(0); 256]
  var rng = random.new(1), sums = List.filled(4096, 0)
  for at in 0..4000 {
    size = encoder.encode(observe(rates, edit rng), edit packet)
    add_to(edit sums, decode(detector, packet[..size], 1_000_000_000 + 64 * at).counts)
  }

  expect (try sums.max()) <= 80
}

test "a faint sky doesn't add up to beams beside a stuck bin" {
  set_time_limit(120s)
  detector = Detector(32, 16, 8)
  stuck = detector.bin(16, 8, 4)
  var counts = four_lone_counts(detector), sums = List.filled(4096, 0)
  counts[stuck] = 65_535
  packet = packet_for(detector, counts)
  for number in 0..4000 {
    sweep = decode(detector, packet, number)
    expect sweep.total == 65_539 and sweep.counts[stuck] == 65_535
    expect sweep.pools.map(pool => pool.count) == [65_535, 4]
    add_to(edit sums, sweep.counts)
  }

  sums.remove(stuck)
  expect (try sums.max()) <= 24
}

test "a bin whose share is 0.4 gets a count in about 40% of sweeps" {
  set_time_limit(120s)
  detector = Detector(3, 1, 1, exposures: [1, 2, 7])
  packet = packet_for(detector, [0, 1, 3])
  expect decode(detector, packet).counts is [1, 1, 2] | [1, 0, 3] | [0, 1, 3]

  (first, step) = each((0, 1), (1_000_000_000, 10))
  var sums = [0; 3]
  for at in 0..10_000 {
    sweep = decode(detector, packet, first + at * step)
    expect sweep.pools.size == 1 and sweep.counts is [1, 1, 2] | [1, 0, 3] | [0, 1, 3]
    add_to(edit sums, sweep.counts)
  }

  for bin, fair in [4000, 8000, 28_000] { expect (sums[bin] - fair).abs() <= 250 }
}

test "the same faint packet adds up to the table's own pattern" {
  set_time_limit(120s)
  detector = Detector(32, 16, 8, exposures: uneven_anodes(Detector(32, 16, 8)))
  packet = packet_for(detector, four_lone_counts(detector))
  var sums = List.filled(4096, 0)
  for number in 0..4000 {
    sweep = decode(detector, packet, number)
    expect sweep.pools.size == 1
    add_to(edit sums, sweep.counts)
  }

  expect (try sums.max()) <= 30
  for elevation, fair in [615, 1846, 2462, 3077, 3077, 2462, 1846, 615] {
    expect (bins_where(detector, (_, _, l) => l == elevation).sum(bin => sums[bin]) - fair).abs()
      <= 250
  }
}

test "a faint, even sky adds up flat once it's calibrated" {
  set_time_limit(120s)
  table = uneven_anodes(Detector(32, 16, 8))
  detector = Detector(32, 16, 8, exposures: table)
  rates = table.map(exposure => 0.025 * F64(exposure))
  var rng = random.new(1), sums = List.filled(4096, 0)
  for number in 0..400 {
    sweep = sent(detector, observe(rates, edit rng), number: number)
    for bin, count in sweep.counts { sums[bin] += count }
  }

  // Each of a direction's 32 energies has the same exposure.
  var squares = 0.0
  for azimuth in 0..16 {
    for elevation in 0..8 {
      bins = bins_where(detector, (_, a, l) => a == azimuth and l == elevation)
      squares += (F64(bins.sum(bin => sums[bin])) / (400.0 * 32.0 * rates[bins[0]]) - 1.0).powi(2)
    }
  }

  expect (squares / 128.0).sqrt() < 0.015
}

test "the same faint packet doesn't add up to a diagonal streak" {
  set_time_limit(120s)
  (detector, table) = (Detector(32, 16, 8), List.filled(4096, 1))
  packet = packet_for(detector, List.filled_by(4096, bin => u32(bin % 9 == 0)))
  sweep = decode(detector, packet)
  expect packet.size == 8 and sweep.total == 456 and sweep.pools.size == 1

  var sum = Sum(detector)
  for number in 1000..2000 { sum.add(decode(detector, packet, number), table) }
  line = line_from(detector, detector.bin(13, 0, 0), [1, 2, 1])
  expect line.size == 8 and sum.share(line).to_fixed(1) == "890.6"
  expect 772 <= line.sum(bin => sum.counts[bin]) <= 1010
}

// Decodes one packet again and again, with numbers of any start and any steady step. That's the
// worst case, since only the number can then move its counts.
fn sums_of(
  detector: Detector,
  table: [Int],
  total: Int,
  sums: Size,
  sweeps: Size,
  edit rng: Rng,
) -> List<Sum> {
  // At this `sigmas`, it's one pool wherever the counts are.
  var counts = List.filled(detector.bins(), u32(0))
  counts[detector.is_dead.find(false) else panic("no live bin")] = u32(total)
  packet = packet_for(detector, counts, 64, sigmas: 1e6)

  first = Int.wrap(rng.next()) >> rng.between(1, 63)
  step = steady_step(live_bins(detector).size, edit rng)
  var added = List.filled(sums, Sum(detector))
  for at in 0..sums * sweeps {
    added[at / sweeps].add(decode(detector, packet, first + at * step), table)
  }

  added
}

test "no direction of line stands out on a detector of a real size, with or without a table" {
  set_time_limit(120s)
  (layout, total) = (Detector(32, 16, 8), each(41, 410, 1024, 2048))
  table = each(List.filled(4096, 1), uneven_anodes(layout))
  var rng = random.new(total)
  sums = sums_of(with_table(layout, table), table, total, 40, 5, edit rng)
  for step in steps() { expect scatter(lines_of_eight(layout, step), sums) <= 1.2 }
}

// Each energy and each azimuth has two clear bins. If every one of them always got just one count,
// the first energy's choice would settle all the others.
test "a table that's clear only along a diagonal doesn't add up to a streak there" {
  table = List.filled_by(32 * 33, bin => if bin % 34 < 2 { 65_535 } else { 1 })
  detector = Detector(32, 33, 1, exposures: table)
  var rng = random.new(1)
  sums = sums_of(detector, table, 32, 400, 1, edit rng)
  expect scatter([line_from(detector, 0, [1, 1, 0])], sums) <= 1.2
}

// Returns a detector, and its table. It may see well only along a slanting band or a lattice, which
// leaves the fewest ways to give each energy and angle its share. Its other bins are dead or dim.
fn drawn_detector(edit rng: Rng) -> (Detector, List<Int>) {
  shape = [[16, 20, 1], [16, 1, 20], [1, 16, 20], [10, 14, 2], [8, 6, 6], [32, 4, 2]][rng.below(6)]
  layout = Detector(shape[0], shape[1], shape[2])
  (kind, width, period) = (rng.below(4), rng.between(2, 4), rng.between(2, 4))
  is_clear = by_place(layout, (energy, azimuth, elevation) => {
    across = if layout.energies == 1 { elevation - azimuth } else { azimuth + elevation - energy }
    match kind {
      0 => true
      1 => across % period == 0
      else => 0 <= across < width
    }
  })

  var table = if rng.chance(0.6) {
    List.filled(layout.bins(), 65_535)
  } else {
    drawn_table(layout, edit rng)
  }

  var dead = List.filled_by(layout.bins(), bin => bin).filter(bin => not is_clear[bin])
  if rng.chance(0.5) {
    for bin in dead { table[bin] = 1 }
    dead.clear()
  }

  (Detector(shape[0], shape[1], shape[2], dead, table), table)
}

fn drawn_box(detector: Detector, edit rng: Rng) -> List<Size> {
  var bins = all_bins(detector)
  for axis, extent in reverse extents(detector) {
    (one, other) = (rng.below(extent), rng.below(extent))
    bins.retain(bin => min(one, other) <= place_of(detector, bin)[axis] <= max(one, other))
  }

  bins
}

test "no line or box stands out, whatever the table, the dead bins and the numbers" (seed: u32) {
  set_time_limit(120s)
  var rng = random.new(seed)
  (detector, table) = drawn_detector(edit rng)

  // Simple fractions of a count in the clearest bins are the likeliest to fall into a pattern.
  exposures = List.filled_by(table.size, bin => if detector.is_dead[bin] { 0 } else { table[bin] })
  full = exposures.sum() / (try exposures.max())
  total = if rng.chance(0.6) { full >> rng.between(1, 3) } else { rng.below(2 * full) }
  sums = sums_of(detector, table, total, 200, 4, edit rng)

  var sets = List.filled_by(100, _ => drawn_box(detector, edit rng))
  for step in steps() + List.filled_by(8, _ => [rng.between(3, 6), rng.between(-5, 5), 0]) {
    for _ in 0..20 {
      sets.push(line_from(detector, rng.below(detector.bins()), step))
    }
  }

  // Over 200 sums, counting noise would exceed this limit in under one set in a hundred million.
  for bins in sets {
    if sums[0].share(bins) >= 2.0 { expect scatter([bins], sums) <= 1.4 }
  }
}
