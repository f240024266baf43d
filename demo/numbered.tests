// Sweeps that are decoded with their numbers can be added up bin by bin, however faint they are.

import crc
import flyby { Detector, Encoder }
import random
import ./sky { observe }
import /tests/helpers/tables { uneven_anodes }
import /tests/helpers/packets { packet_for }
import /tests/helpers/places { bins_where }

fn add_to(edit sums: [Int], counts: [Int]) {
  for bin, count in counts { sums[bin] += count }
}

fn four_lone_counts(detector: Detector) -> List<u32> {
  var counts = List.filled(detector.bins(), u32(0))
  for (energy, azimuth, elevation) in [(3, 2, 1), (12, 13, 6), (20, 6, 4), (29, 9, 2)] {
    counts[detector.bin(energy, azimuth, elevation)] = 1
  }

  counts
}

test "the same faint packet doesn't add up to beams" {
  set_time_limit(120s)
  (detector, step) = (Detector(32, 16, 8), each(1, 4096))
  packet = packet_for(detector, four_lone_counts(detector))
  var sums = List.filled(4096, 0)
  for at in 0..4000 {
    sweep = flyby.decode(detector, packet, at * step)
    expect sweep.total == 4 and sweep.pools.size == 1
    add_to(edit sums, sweep.counts)
  }

  expect sums.sum() == 16_000 and (try sums.max()) <= 24
}

test "every 64th sweep of a faint, noisy sky doesn't add up to beams" {
  set_time_limit(120s)
  (detector, rates) = (Detector(32, 16, 8), List.filled(4096, 40.0 / 4096.0))
  var encoder = Encoder(detector, 256), packet = [u8(0); 256]
  var rng = random.new(1), sums = List.filled(4096, 0)
  for at in 0..4000 {
    size = encoder.encode(observe(rates, edit rng), edit packet)
    add_to(edit sums, flyby.decode(detector, packet[..size], 1_000_000_000 + 64 * at).counts)
  }

  expect (try sums.max()) <= 80
}

test "a faint sky doesn't add up to beams beside a stuck bin" {
  set_time_limit(120s)
  detector = Detector(32, 16, 8)
  stuck = detector.bin(16, 8, 4)
  var counts = four_lone_counts(detector), sums = List.filled(4096, 0)
  counts[stuck] = 65_535
  packet = packet_for(detector, counts)
  for number in 0..4000 {
    sweep = flyby.decode(detector, packet, number)
    expect sweep.total == 65_539 and sweep.counts[stuck] == 65_535
    expect sweep.pools.map(pool => pool.count) == [65_535, 4]
    add_to(edit sums, sweep.counts)
  }

  sums.remove(stuck)
  expect (try sums.max()) <= 24
}

test "a bin whose share is 0.4 gets a count in about 40% of sweeps" {
  set_time_limit(120s)
  detector = Detector(3, 1, 1, exposures: [1, 2, 7])
  packet = packet_for(detector, [0, 1, 3])
  expect flyby.decode(detector, packet).counts is [1, 1, 2] | [1, 0, 3] | [0, 1, 3]

  (first, step) = each((0, 1), (1_000_000_000, 10))
  var sums = [0; 3]
  for at in 0..10_000 {
    sweep = flyby.decode(detector, packet, first + at * step)
    expect sweep.pools.size == 1 and sweep.counts is [1, 1, 2] | [1, 0, 3] | [0, 1, 3]
    add_to(edit sums, sweep.counts)
  }

  for bin, fair in [4000, 8000, 28_000] { expect (sums[bin] - fair).abs() <= 250 }
}

test "the same faint packet adds up to the table's own pattern" {
  set_time_limit(120s)
  detector = Detector(32, 16, 8, exposures: uneven_anodes(Detector(32, 16, 8)))
  packet = packet_for(detector, four_lone_counts(detector))
  var sums = List.filled(4096, 0)
  for number in 0..4000 {
    sweep = flyby.decode(detector, packet, number)
    expect sweep.pools.size == 1
    add_to(edit sums, sweep.counts)
  }

  expect (try sums.max()) <= 30
  for elevation, fair in [615, 1846, 2462, 3077, 3077, 2462, 1846, 615] {
    expect (bins_where(detector, (_, _, l) => l == elevation).sum(bin => sums[bin]) - fair).abs()
      <= 250
  }
}

test "without a number, a packet decodes to the counts that it always has" {
  layout = Detector(32, 16, 8)
  (detector, checksum) = each(
    (layout, 3_458_801_665),
    (Detector(32, 16, 8, exposures: uneven_anodes(layout)), 1_370_006_588),
  )

  counts = List.filled_by(4096, bin => u32(if bin % 500 == 7 { bin } else { bin % 9 / 8 }))
  decoded = flyby.decode(detector, packet_for(detector, counts)).counts
  expect crc.crc32(0, decoded.map(count => u8.wrap(count))) == checksum
}
