// With room to spare, no pool that reaches the ground hides a box that stands out from the rest of
// it. This looks only at what was counted and what was decoded, and knows nothing of the tree.

import flyby { Detector, Encoder, Pool }
import random { Rng }
import ./sky { observe }

// A box's length along each axis. One of this length has the whole axis, wherever it's centered.
const all = 999

fn shapes() -> List<[Int; 3]> {
  [1, 3, 5, all].flat_map(energies => {
    [1, 3, all].flat_map(azimuths => [1, 3, all].map(elevations => [
      energies,
      azimuths,
      elevations,
    ]))
  })
}

fn places(detector: Detector) -> List<[Int; 3]> {
  (azimuths, elevations) = (detector.azimuths, detector.elevations)
  List.filled_by(detector.bins(), bin => {
    [Int(bin) / elevations / azimuths, bin / elevations % azimuths, bin % elevations]
  })
}

fn box(detector: Detector, center: [Int; 3], shape: [Int; 3]) -> List<Size> {
  var bins = List<Size>()
  for energy in near(center[0], shape[0], detector.energies) {
    for azimuth in near(center[1], shape[1], detector.azimuths) {
      for elevation in near(center[2], shape[2], detector.elevations) {
        bins.push(detector.bin(energy, azimuth, elevation))
      }
    }
  }

  bins
}

fn near(center: Int, length: Int, extent: Int) -> List<Int> {
  first = max(center - length / 2, 0)
  List.filled_by(min(center + length / 2 + 1, extent) - first, at => first + at)
}

fn log_likelihood(count: Int, bins: Int) -> F64 {
  if count == 0 { 0.0 } else { F64(count) * (F64(count) / F64(bins)).ln() }
}

fn expect_nothing_hidden(detector: Detector, counts: [u32], pool: Pool) {
  var is_member = List.filled(detector.bins(), false)
  for bin in pool.bins { is_member[bin] = true }
  total = pool.bins.sum(bin => Int(counts[bin]))
  noise_limit = 9.0 + 2.0 * F64(pool.bins.size).ln()

  for shape in shapes() {
    for center in places(detector) {
      inside = box(detector, center, shape).filter(bin => is_member[bin])
      count = inside.sum(bin => Int(counts[bin]))
      apart = log_likelihood(count, inside.size)
        + log_likelihood(total - count, pool.bins.size - inside.size)
      expect 2.0 * (apart - log_likelihood(total, pool.bins.size)) <= noise_limit + 1e-3
    }
  }
}

// A flat sky with a few boxes, each some 4 to 10 standard deviations brighter or darker as a whole.
fn faint_boxes(detector: Detector, edit rng: Rng) -> List<F64> {
  background = [0.3, 10.0, 1e5][rng.below(3)]
  var rates = List.filled(detector.bins(), background)
  for _ in 0..rng.between(1, 3) {
    center = places(detector)[rng.below(detector.bins())]
    bins = box(detector, center, shapes()[rng.below(shapes().size)])
    sigmas = F64(rng.between(4, 10)) * if rng.chance(0.5) { 1.0 } else { -1.0 }
    for bin in bins {
      rates[bin] = max(background + sigmas * (background / F64(bins.size)).sqrt(), 0.0)
    }
  }

  rates
}

test "no pool hides a box of any listed shape, wherever it lies" (seed: u32) {
  var rng = random.new(seed)
  layout = Detector(rng.between(1, 8), rng.between(1, 6), rng.between(1, 6))
  dead = List.filled_by(rng.below(layout.bins()) / 2, _ => rng.below(layout.bins()))
  detector = Detector(layout.energies, layout.azimuths, layout.elevations, dead)
  counts = observe(faint_boxes(detector, edit rng), edit rng)

  var encoder = Encoder(detector, 4096), packet = [u8(0); 4096]
  size = encoder.encode(counts, edit packet)
  for pool in flyby.decode(detector, packet[..size]).pools {
    expect_nothing_hidden(detector, counts, pool)
  }
}
