// A watched bin arrives in a pool of its own, if the packet has room for it.

import flyby { Detector, Pool, Sweep, min_allowance }
import random
import /demo/sky { observe, plasma }
import ./helpers/packets { packet_for, sent }
import ./helpers/places { by_place }
import ./helpers/skies { beam_of }

fn is_alone(sweep: Sweep, bin: Int) -> Bool {
  sweep.pools.any(pool => pool.bins.size == 1 and pool.bins[0] == bin)
}

test "a watched bin has a pool of its own, though it's within the noise" {
  detector = Detector(32, 16, 8)
  expect sent(detector, beam_of(7)).pools.size == 1

  sweep = sent(detector, beam_of(7), watched: [2602])
  expect sweep.pools.size == 2 and is_alone(sweep, 2602) and sweep.total == 12_292
  expect sweep.counts == beam_of(7).map(count => Int(count))
}

test "a bin that's listed again counts once, at its first place" {
  detector = Detector(32, 16, 8)
  sweep = sent(detector, beam_of(3), watched: [2602, 0, 2602])
  expect sweep.pools.size == 3 and sweep.pools[0].bins == [2602] and sweep.pools[1].bins == [0]
  expect sweep.counts == List.filled(4096, 3)
  expect packet_for(detector, beam_of(3), watched: [2602, 0, 2602])
    == packet_for(detector, beam_of(3), watched: [2602, 0])
}

test "a watched bin arrives though a bright plasma fills the packet" {
  detector = Detector(32, 16, 8)
  var counts = by_place(detector, (energy, azimuth, _) => {
    u32(if energy < 16 { 100 * (energy + 1) * (azimuth + 1) } else { 0 })
  })

  counts[3692] = 12
  (plain, watching) = (sent(detector, counts, 128), sent(detector, counts, 128, watched: [3692]))
  expect plain.counts[3692] == 0 and watching.counts[3692] == 12 and is_alone(watching, 3692)
  expect plain.total == 14_796_812 and watching.total == 14_796_812
}

test "a dead bin in the list is passed over" {
  detector = Detector(32, 16, 8, [40, 41])
  var counts = beam_of(900)
  counts[40] = 7
  counts[41] = 0
  sweep = sent(detector, counts, watched: [40, 2602])
  expect sweep.pools.size == 2 and sweep.counts[2602] == 915 and sweep.counts[40] == 0
  expect sweep.total == 13_179 and sweep.dead_total == 7
  expect packet_for(detector, counts, watched: [40]) == packet_for(detector, counts)
}

test "a watched bin takes its exposure with it" {
  detector = Detector(4, 1, 1, exposures: [1, 2, 3, 4])
  expect sent(detector, [3, 6, 9, 12]).pools.size == 1

  sweep = sent(detector, [3, 6, 9, 12], watched: [1])
  expect sweep.counts == [3, 6, 9, 12]
  expect sweep.pools
    == [Pool { bins: [1], count: 6, exposure: 2 }, Pool { bins: [0, 2, 3], count: 24, exposure: 8 }]
}

test "every bin can be watched" {
  detector = Detector(4, 1, 1)
  expect sent(detector, [5, 6, 5, 4]).counts == [5, 5, 5, 5]

  sweep = sent(detector, [5, 6, 5, 4], watched: [3, 2, 1, 0])
  expect sweep.pools.size == 4 and sweep.counts == [5, 6, 5, 4]
}

test "a watched bin that's the last one left takes no room" {
  (detector, packet) = (Detector(2, 1, 1), [u8(0xae), 0x0e, 0x25, 0x4c, 0x98, 0xd7, 0x34, 0xc8])
  expect packet_for(detector, [5, 6], watched: [0]) == packet
  expect packet_for(detector, [5, 6], watched: [0, 1]) == packet
}

// The totals, one pool and the checksum take 73 bits, and each of these bins takes 28 more.
test "a list that's too long for the packet loses its last bins, and not the sweep" {
  list = List.filled_by(4096, at => 4095 - at)
  sweep = sent(Detector(32, 16, 8), beam_of(7), watched: list)
  expect sweep.total == 12_292 and sweep.counts.sum() == 12_292
  expect sweep.pools.size == 71 and list[..70].all(bin => is_alone(sweep, bin))
}

// After 6 bins of 28 bits, 34 bytes leave 31 bits. A count of 3,000 would take 32.
test "a watched bin that doesn't fit doesn't keep out a later one that does" {
  sweep = sent(Detector(32, 16, 8), beam_of(3000), 34, watched: [0, 1, 2, 3, 4, 5, 2602, 6])
  expect is_alone(sweep, 6) and not is_alone(sweep, 2602) and sweep.total == 15_285
}

test "a faint beam beside a bright plasma arrives in every sweep that watches it" {
  detector = Detector(32, 16, 8)
  var rng = random.new(1), rates = plasma(detector, 5000.0), unwatched_arrivals = 0
  beam = detector.bin(26, 13, 4)
  rates[beam] += 30.0
  for _ in 0..20 {
    counts = observe(rates, edit rng)
    sweep = sent(detector, counts, 512, watched: [beam])
    expect is_alone(sweep, beam) and (sweep.counts[beam] - counts[beam]).pow(2) <= counts[beam]
    if is_alone(sent(detector, counts, 512), beam) { unwatched_arrivals += 1 }
  }

  expect unwatched_arrivals < 10
}

test "a count of 0 arrives from the middle of a bright plasma" {
  detector = Detector(32, 16, 8)
  var rng = random.new(1), counts = observe(plasma(detector, 5000.0), edit rng)
  hole = detector.bin(8, 4, 4)
  counts[hole] = 0
  sweep = sent(detector, counts, min_allowance, watched: [hole])
  expect is_alone(sweep, hole) and sweep.counts[hole] == 0
}

test "watching only the middle of a beam erases the rest of it" {
  (detector, beam) = (Detector(32, 16, 8), [2594, 2602, 2610])
  counts = List.filled_by(4096, bin => u32(if beam.has(bin) { 11 } else { 3 }))
  (middle, all) = (sent(detector, counts, watched: [2602]), sent(detector, counts, watched: beam))
  expect beam.map(bin => middle.counts[bin]) == [3, 11, 3]
  expect beam.map(bin => all.counts[bin]) == [11, 11, 11]
  expect beam.map(bin => sent(detector, counts).counts[bin]) == [11, 11, 10]
}

fn first_bins(count: Size) -> List<Int> { List.filled_by(count, bin => bin) }

test "a long list leaves no room for a bright beam that isn't on it" {
  detector = Detector(32, 16, 8)
  expect sent(detector, beam_of(900), watched: first_bins(69)).counts[2602] == 915

  sweep = sent(detector, beam_of(900), watched: first_bins(70))
  expect sweep.counts[2602] is 3 | 4
  expect sweep.pools.any(pool => pool.bins.has(2602) and pool.bins.size > 1001)
}

test "a watched bin that doesn't fit is pooled with the others, with no error" {
  counts = List.filled_by(4096, bin => u32(if bin == 70 { 12 } else { 3 }))
  sweep = sent(Detector(32, 16, 8), counts, watched: first_bins(71))
  expect sweep.pools.any(pool => pool.bins == first_bins(4096)[70..])
}
