// Makes up sweeps, for the demo, the benchmark and the tests.

import flyby { Detector }
import math { pi, tau }
import random { Rng }

// The mean count of each bin, for a warm plasma that flows past the spacecraft, over a thin
// background. `peak` is the plasma's brightest.
pub fn plasma(detector: Detector, peak: F64) -> List<F64> {
  var rates = List<F64>()
  for energy in 0..detector.energies {
    speed = 4.0 * middle(energy, detector.energies)
    for azimuth in 0..detector.azimuths {
      for elevation in 0..detector.elevations {
        along_flow = (tau * (middle(azimuth, detector.azimuths) - 0.3)).cos()
          * (pi * middle(elevation, detector.elevations)).sin()
        rates.push(0.2 + peak * (2.0 * speed * along_flow - speed * speed - 1.0).exp())
      }
    }
  }

  rates
}

fn middle(at: Int, size: Int) -> F64 { (F64(at) + 0.5) / F64(size) }

// Counts particles that arrive at random, at these mean rates.
pub fn observe(rates: [F64], edit rng: Rng) -> List<u32> {
  rates.map(rate => u32(poisson(rate, edit rng)))
}

// A large mean uses the normal approximation.
fn poisson(mean: F64, edit rng: Rng) -> Int {
  if mean > 100.0 {
    return (mean + mean.sqrt() * rng.normal()).round().to_int_clamped(0, u32.max_value())
  }

  limit = (-mean).exp()
  var count = 0, product = rng.float()
  while product > limit {
    count += 1
    product *= rng.float()
  }

  count
}
