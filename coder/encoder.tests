// Holds the encoder to the plain version in plain.tests, one split at a time.

import random
import /demo/sky { observe, plasma }
import /tests/helpers/boxes { faint_boxes }
import /tests/helpers/detectors { real_size_detector, small_detector }
import /tests/helpers/packets { encoder_for }
import /tests/helpers/tables { drawn_table, seen_through, uneven_anodes, with_table }
import ./decoder { decode }
import ./plain { PlainPool, code_bits, first_pool, leaf_bits }

// An encoder, and its settings as the plain version needs them. That takes its exposures from the
// table, and not from the detector.
data Trial { encoder: Encoder, sigmas: F64, table: List<Int>? }

// Without `sigmas`, the encoder has its own default, and the plain version has README.md's.
fn Trial.new(
  layout: Detector,
  max_allowance: Size,
  sigmas: F64? = none,
  take table: List<Int>? = none,
) -> Trial {
  detector = if table is some(exposures) { with_table(layout, exposures) } else { layout }
  Trial { encoder: encoder_for(detector, max_allowance, sigmas), sigmas: sigmas else 3.0, table }
}

// Encodes a sweep, and checks every rule against the plain version.
fn Trial.expect_rules_hold(edit self, counts: [u32], allowance: Size, watched: [Int] = []) {
  detector = copy @encoder.partition.detector
  var packet = List.filled(allowance, u8(255))
  size = @encoder.encode(counts, edit packet, watched)
  sweep = decode(detector, packet[..size], none)

  first = first_pool(detector, counts, @table)
  expect sweep.total == first.count() and sweep.counts.sum() == first.count()
  expect sweep.dead_total == counts.sum(count => Int(count)) - first.count()
  for bin, count in sweep.counts {
    expect if detector.is_dead[bin] { count == 0 } else { count >= 0 }
  }

  fixed_bits = code_bits(sweep.total) + code_bits(sweep.dead_total) + leaf_bits(sweep.total) + 32
  (apart, budget) = first.set_apart(watched, 8 * allowance - fixed_bits)
  (pools, room) = replay(@encoder, @sigmas, apart, budget)
  expect size == allowance - room / 8

  // The ground finds the pools that the spacecraft made, and each count is within its noise.
  expect sweep.pools.size == pools.size
  for pool in pools {
    bins = pool.bins.map(bin => bin.number)
    decoded = bins.sum(bin => sweep.counts[bin])
    whole = pool.exposure()
    expect sweep.pools.any(
      each => each.bins == bins and each.count == decoded and each.exposure == whole
    )
    for bin in pool.bins {
      expect (i128(sweep.counts[bin.number]) * whole - i128(decoded) * bin.exposure).abs() < whole
    }

    expect (decoded - pool.count()).pow(2) <= pool.count()
  }
}

// Takes the encoder's splits in its order, from where the watched bins are apart, and expects each
// to be the best of all that fit. That allows either side of a tie. Returns the pools that are
// left, and the bits.
fn replay(
  encoder: Encoder,
  sigmas: F64,
  apart: [PlainPool],
  budget: Int,
) -> (List<PlainPool>, Int) {
  // Each watched bin made two nodes, and the last one has the other bins.
  (lone, others_at) = (apart[..apart.size - 1], 2 * (apart.size - 1))
  first = apart[lone.size]

  // The plain formula subtracts numbers some 20 times the total, so it's only this exact.
  rounding = 1e-13 * F64(first.count())

  var pools = Map.of_pairs([(others_at, first)])
  var choices = Map.of_pairs([(others_at, first.available(sigmas))])
  var room = budget
  for child in others_at + 1..encoder.node_count by 2 {
    parent =
      encoder.nodes.find_where(node => node.is_split and node.next == child) else panic("no parent")
    split = encoder.nodes[parent].offer?.split
    taken = choices[parent].first_where(choice => split == choice.split)
      else panic("the split wasn't available")
    expect taken.added_bits <= room

    limit = taken.significance + rounding
    for _, others in choices {
      expect others.all(other => not other.is_due(room) or other.significance <= limit)
    }

    room -= taken.added_bits
    for side, pool in pools[parent].divide(taken.split) {
      pools[child + side] = pool
      choices[child + side] = pool.available(sigmas)
    }

    _ = pools.swap_remove(parent)
    _ = choices.swap_remove(parent)
  }

  for _, others in choices { expect others.all(other => not other.is_due(room)) }
  (lone + pools.values(), room)
}

test "every rule holds for any counts" (counts: [u32; 12], dead: [Bool; 11], extra: u8) {
  dead_bins = List.filled_by(11, bin => bin).filter(bin => dead[bin])
  allowance = min_allowance + Int(extra)
  var trial = Trial(Detector(2, 3, 2, dead_bins), allowance)
  trial.expect_rules_hold(counts, allowance)
}

test "every rule holds for patchy sweeps of any shape and brightness" (seed: u32) {
  var rng = random.new(seed)
  detector = small_detector([7, 4, 4], edit rng)

  // Runs of bins share a rate, and a few stand out.
  brightest = 1 << rng.between(1, 31)
  var rate = 0
  counts = List.filled_by(detector.bins(), _ => {
    if rng.chance(0.2) { rate = rng.below(brightest) >> rng.below(8) }
    u32(if rng.chance(0.05) { rng.below(brightest) } else { rate + rng.below(rate.isqrt() + 2) })
  })

  allowance = min_allowance + rng.below(1 << rng.below(8))
  var trial = Trial(detector, allowance)
  trial.expect_rules_hold(counts, allowance)
}

test "every rule holds at any sigmas" (seed: u32) {
  var rng = random.new(seed)
  detector = Detector(6, 4, 3, [rng.below(72)])
  counts = observe(faint_boxes(detector, 4, edit rng), edit rng)
  for sigmas in [0.0, 0.5, 2.0, 4.5, 8.0] {
    var trial = Trial(detector, 200, sigmas)
    trial.expect_rules_hold(counts, 200)
  }
}

// A lone count in n bins has a G of exactly 2 ln n.
test "every rule holds for a lone count, which ties with the limit at 0 sigmas" {
  bins = each(2..40)
  var trial = Trial(Detector(bins, 1, 1), 40, 0.0), counts = List.filled(bins, u32(0))
  counts[bins / 5] = 1
  trial.expect_rules_hold(counts, 40)
}

// As the allowance grows a byte at a time, the best split often doesn't fit and a lesser one does.
test "every rule holds at every allowance" {
  counts = List.filled_by(24, bin => u32(bin * 7 % 24).pow(4))
  allowance = each(min_allowance..90)
  var trial = Trial(Detector(4, 3, 2, [5]), allowance)
  trial.expect_rules_hold(counts, allowance)
}

test "every rule holds when many splits tie" {
  counts = List.filled_by(32, bin => u32(bin / 4 % 2 * 200))
  allowance = each(min_allowance, 60)
  var trial = Trial(Detector(8, 2, 2), allowance)
  trial.expect_rules_hold(counts, allowance)
}

// One encoder takes several sweeps, as it would in flight, so that stale scratch data would show.
test "every rule holds for noisy boxes on a detector of a real size" {
  set_time_limit(120s)
  var rng = random.new(each(0..10))
  detector = real_size_detector(edit rng)
  var trial = Trial(detector, 512)
  for allowance in [512, 512, 512, min_allowance] {
    rates = faint_boxes(detector, rng.between(2, 6), edit rng)
    trial.expect_rules_hold(observe(rates, edit rng), allowance)
  }
}

test "every rule holds for a bright plasma that fills a real packet" {
  set_time_limit(120s)
  var rng = random.new(1)
  detector = Detector(32, 16, 8, [40, 41, 2000])
  var trial = Trial(detector, 512)
  trial.expect_rules_hold(observe(plasma(detector, 5000.0), edit rng), 512)
}

test "every rule holds for a tree of over a thousand pools" {
  set_time_limit(120s)
  var rng = random.new(1)
  detector = Detector(32, 12, 6)
  var trial = Trial(detector, 4000)
  trial.expect_rules_hold(observe(plasma(detector, 1e7), edit rng), 4000)
  expect trial.encoder.node_count > 2000
}

test "every rule holds on the largest detector, and on flat and long ones" {
  set_time_limit(120s)
  var rng = random.new(1)
  detector = each(Detector(64, 64, 16), Detector(1, 256, 256, [77]), Detector(1024, 1, 1))
  var trial = Trial(detector, 512)
  trial.expect_rules_hold(observe(faint_boxes(detector, 4, edit rng), edit rng), 512)
}

test "every rule holds for any counts and any table" (
  counts: [u32; 12],
  exposures: [u16; 12],
  dead: [Bool; 11],
  extra: u8,
) {
  layout = Detector(2, 3, 2, List.filled_by(11, bin => bin).filter(bin => dead[bin]))
  table = exposures.map(exposure => max(Int(exposure), 1))
  allowance = min_allowance + Int(extra)
  var trial = Trial(layout, allowance, table: table)
  trial.expect_rules_hold(counts, allowance)
}

test "every rule holds for noisy boxes seen through a table, at any sigmas and allowance" (
  seed: u32,
) {
  var rng = random.new(seed)
  layout = small_detector([7, 6, 6], edit rng)
  table = drawn_table(layout, edit rng)
  sigmas = [0.5, 2.0, 3.0, 4.5][rng.below(4)]
  var trial = Trial(layout, 200, sigmas, table)
  for allowance in [200, min_allowance + rng.below(20)] {
    counts = observe(seen_through(table, faint_boxes(layout, 4, edit rng)), edit rng)
    trial.expect_rules_hold(counts, allowance)
  }
}

test "every rule holds for a bright plasma that's seen through a table" {
  set_time_limit(120s)
  var rng = random.new(1)
  layout = Detector(32, 16, 8, [40, 41, 2000])
  table = uneven_anodes(layout)
  counts = observe(seen_through(table, plasma(layout, 5000.0)), edit rng)
  var trial = Trial(layout, 512, table: table)
  trial.expect_rules_hold(counts, 512)
}

test "every rule holds with a table on the largest detector, and on flat and long ones" {
  set_time_limit(120s)
  var rng = random.new(1)
  layout = each(Detector(64, 64, 16), Detector(1, 256, 256, [77]), Detector(1024, 1, 1))
  table = List.filled_by(layout.bins(), _ => rng.between(40_000, 65_535))
  counts = observe(seen_through(table, faint_boxes(layout, 4, edit rng)), edit rng)
  var trial = Trial(layout, 512, table: table)
  trial.expect_rules_hold(counts, 512)
}

test "every rule holds for any counts and any watched bins" (
  counts: [u32; 12],
  dead: [Bool; 11],
  list: List<u8>,
  extra: u8,
) {
  detector = Detector(2, 3, 2, List.filled_by(11, bin => bin).filter(bin => dead[bin]))
  watched = list.map(bin => Int(bin) % 12)
  var trial = Trial(detector, min_allowance + extra)
  for allowance in [min_allowance + Int(extra), min_allowance] {
    trial.expect_rules_hold(counts, allowance, watched)
  }
}

// Many of the lists are too long for their packets, and have repeats and dead bins.
test "every rule holds for noisy boxes with a new list for each sweep, with or without a table" (
  seed: u32,
) {
  var rng = random.new(seed)
  layout = small_detector([7, 6, 6], edit rng)
  bins = layout.bins()
  table = if rng.chance(0.5) { drawn_table(layout, edit rng) } else { List.filled(bins, 1) }
  sigmas = [0.5, 2.0, 3.0, 4.5][rng.below(4)]
  var trial = Trial(layout, 200, sigmas, table)
  for allowance in [200, min_allowance + rng.below(20)] {
    counts = observe(seen_through(table, faint_boxes(layout, 4, edit rng)), edit rng)
    watched = List.filled_by(rng.below(1 << rng.below(8)), _ => rng.below(bins))
    trial.expect_rules_hold(counts, allowance, watched)
  }
}

test "every rule holds at every allowance, for a list of bright and faint bins" {
  allowance = each(min_allowance..110)
  counts = List.filled_by(24, bin => u32(bin * 7 % 24).pow(6))
  watched = List.filled_by(each(9, 30), at => at * 5 % 24)
  var trial = Trial(Detector(4, 3, 2, [5]), allowance)
  trial.expect_rules_hold(counts, allowance, watched)
}

test "every rule holds with watched bins on the largest detector, and on flat and long ones" {
  set_time_limit(120s)
  var rng = random.new(1)
  detector = each(Detector(64, 64, 16), Detector(1, 256, 256, [77]), Detector(1024, 1, 1))
  counts = observe(faint_boxes(detector, 4, edit rng), edit rng)
  watched = [detector.bins() - 1, 77, 0, rng.below(detector.bins())]
  var trial = Trial(detector, 512)
  trial.expect_rules_hold(counts, 512, watched)
}

// No sweep is likely to be all cheapest splits, so this checks what the node list's size rests on.
test "there are nodes enough for a packet of the cheapest pools and splits" {
  cheapest = 1 + whole(Detector(2, 1, 1)).split_bits(:cut(0, 1)) + leaf_bits(0)
  expect Encoder(Detector(16, 16, 16), 100).nodes.size >= 2 * (800 / cheapest) - 1
}
