// The boxes that README.md lists, and skies that have some.

import flyby { Detector }
import random { Rng }

// A box's length along each axis. One of this length has the whole axis, wherever it's centered.
const all = 1 << 20

pub fn shapes() -> List<[Int; 3]> {
  [1, 3, 5, all].flat_map(energies => {
    [1, 3, all].flat_map(azimuths => [1, 3, all].map(elevations => [
      energies,
      azimuths,
      elevations,
    ]))
  })
}

// Every bin's place, except that one center serves for an axis that the shape has all of.
pub fn centers(detector: Detector, shape: [Int; 3]) -> List<[Int; 3]> {
  var places = List<[Int; 3]>()
  for energy in 0..if shape[0] == all { 1 } else { detector.energies } {
    for azimuth in 0..if shape[1] == all { 1 } else { detector.azimuths } {
      for elevation in 0..if shape[2] == all { 1 } else { detector.elevations } {
        places.push([energy, azimuth, elevation])
      }
    }
  }

  places
}

pub fn each_in_box(detector: Detector, center: [Int; 3], shape: [Int; 3], visit: fn(Size)) {
  energies = near(center[0], shape[0], detector.energies)
  azimuths = near(center[1], shape[1], detector.azimuths)
  elevations = near(center[2], shape[2], detector.elevations)
  for energy in energies.0..energies.1 {
    for azimuth in azimuths.0..azimuths.1 {
      row = detector.bin(energy, azimuth, 0)
      for elevation in elevations.0..elevations.1 { visit(row + elevation) }
    }
  }
}

// Where a box starts and ends on one axis.
fn near(center: Int, length: Int, extent: Int) -> (Int, Int) {
  (max(center - length / 2, 0), min(center + length / 2 + 1, extent))
}

// A flat sky with some boxes, each some 4 to 10 standard deviations brighter or darker as a whole.
pub fn faint_boxes(detector: Detector, boxes: Int, edit rng: Rng) -> List<F64> {
  background = [0.3, 10.0, 1e5][rng.below(3)]
  var rates = List.filled(detector.bins(), background)
  for _ in 0..boxes {
    shape = shapes()[rng.below(shapes().size)]
    places = centers(detector, shape)
    var bins = List<Size>()
    each_in_box(detector, places[rng.below(places.size)], shape, bin => bins.push(bin))
    sigmas = F64(rng.between(4, 10)) * if rng.chance(0.5) { 1.0 } else { -1.0 }
    for bin in bins {
      rates[bin] = max(background + sigmas * (background / F64(bins.size)).sqrt(), 0.0)
    }
  }

  rates
}
