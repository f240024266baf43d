// Times real and hostile sweeps, up to the largest detector, and checks what comes back.

import flyby { Detector, Encoder }
import random
import ./sky
import /tests/helpers/tables { seen_through, uneven_anodes, with_table }

fn main() {
  var rng = random.new(1)
  sizes = [(Detector(32, 16, 8), 512), (Detector(32, 32, 16), 2048), (Detector(64, 64, 16), 8192)]
  for (detector, allowance) in sizes {
    measure("plasma", detector, sky.observe(sky.plasma(detector, 5000.0), edit rng), allowance)
    measure("spikes", detector, spikes(detector, edit rng), allowance)
  }

  for (layout, allowance) in sizes {
    anodes = uneven_anodes(layout)
    scattered = List.filled_by(layout.bins(), _ => rng.between(1, 65_535))
    for (name, table) in [("anodes", anodes), ("scattered", scattered)] {
      detector = with_table(layout, table)
      plasma = sky.observe(seen_through(table, sky.plasma(layout, 5000.0)), edit rng)
      measure("plasma, {name}", detector, plasma, allowance)
      measure("spikes, {name}", detector, spikes(layout, edit rng), allowance)
    }
  }

  // With this much room, the tree can be as deep as the detector is large.
  for detector in [Detector(64, 64, 16), Detector(65_536, 1, 1), Detector(1, 256, 256)] {
    measure("spikes", detector, spikes(detector, edit rng), 1 << 20)
    measure("static", detector, List.filled_by(65_536, _ => u32.wrap(rng.next())), 1 << 20)
  }

  nearly_even = List.filled_by(65_536, _ => rng.between(65_000, 65_535))
  largest = Detector(64, 64, 16, exposures: nearly_even)
  measure(
    "static, nearly even",
    largest,
    List.filled_by(65_536, _ => u32.wrap(rng.next())),
    1 << 20,
  )
}

// A tenth of the bins are bright, and each split lifts just one or two out of the rest.
fn spikes(detector: Detector, edit rng: random.Rng) -> List<u32> {
  List.filled_by(detector.bins(), _ => if rng.chance(0.1) { u32(1 << rng.below(32)) } else { 0 })
}

fn measure(name: Str, detector: Detector, counts: [u32], allowance: Size) {
  var encoder = Encoder(detector, allowance), packet = List.filled(allowance, u8(0))
  var size = 0
  encoding = best_time(() => { size = encoder.encode(counts, edit packet) })

  var sweep = flyby.decode(detector, packet[..size])
  decoding = best_time(() => { sweep = flyby.decode(detector, packet[..size]) })
  numbered = best_time(() => { sweep = flyby.decode(detector, packet[..size], number: 1) })

  for pool in sweep.pools {
    counted = pool.bins.sum(bin => Int(counts[bin]))
    if (pool.count - counted).pow(2) > counted { panic("a pool's count is off by more than noise") }
  }

  if sweep.total != counts.sum(count => Int(count)) { panic("the total is wrong") }
  shape = "{detector.energies}x{detector.azimuths}x{detector.elevations}"
  outcome = "{sweep.pools.size} pools in {size} of {allowance} bytes"
  times = "encoded in {encoding}, decoded in {decoding}, or {numbered} with a number"
  Console.print("{name} {shape}: {outcome}, {times}")
}

// Repeats quick work for a tenth of a second.
fn best_time<E>(work: fn() fails E) -> Duration fails E {
  start = Clock.monotonic()
  var best = 1h
  while Clock.monotonic() - start < 100ms {
    before = Clock.monotonic()
    work()
    best = min(best, Clock.monotonic() - before)
  }

  best
}
