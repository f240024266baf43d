// Sends a made-up sweep home in one packet, and draws a slice of it before and after.

import flyby { Detector, Encoder }
import random
import ./sky

const allowance = 512

// The slice that's drawn.
const elevation = 4

fn main() {
  // The spacecraft and the ground both know the layout. Here one azimuth's anode has failed.
  layout = Detector(32, 24, 8)
  var dead = List<Int>()
  for energy in 0..layout.energies {
    for at in 0..layout.elevations { dead.push(layout.bin(energy, 11, at)) }
  }

  detector = Detector(32, 24, 8, dead)

  // A plasma, and a beam that's one bin wide.
  var rates = sky.plasma(detector, 200.0), rng = random.new(1)
  beam = detector.bin(26, 19, elevation)
  rates[beam] += 90.0
  for bin in dead { rates[bin] = 0.0 }
  counts = sky.observe(rates, edit rng)

  // On the spacecraft. One encoder and one buffer serve for every sweep.
  var encoder = Encoder(detector, allowance), packet = [u8(0); allowance]
  size = encoder.encode(counts, edit packet)

  // On the ground.
  sweep = flyby.decode(detector, packet[..size])

  Console.print("Energy runs across, and azimuth down. x is a dead bin.\n")
  Console.print("{"Counted".pad_end(detector.energies)} | Decoded")
  counted = counts.map(count => Int(count))
  for azimuth in 0..detector.azimuths {
    Console.print("{draw(detector, counted, azimuth)} | {draw(detector, sweep.counts, azimuth)}")
  }

  Console.print("\n{counts.size} bins went home as {sweep.pools.size} pools, in {size} bytes.")
  Console.print("Total: {counted.sum()} counted, {sweep.counts.sum()} decoded.")
  Console.print("Beam: {counts[beam]} counted, {sweep.counts[beam]} decoded.")
}

// Each shade is for twice the counts of the one before.
fn draw(detector: Detector, counts: [Int], azimuth: Int) -> Text {
  shades = "  .:-=+*#@"
  var row = ""
  for energy in 0..detector.energies {
    bin = detector.bin(energy, azimuth, elevation)
    shade = shades[min(counts[bin].bit_width(), shades.size - 1)]
    row.push_char(if detector.is_dead[bin] { 'x' } else { Char(shade) })
  }

  row
}
