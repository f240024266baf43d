// Measures how seldom pure noise is split.

import flyby { Detector, Encoder }
import random { Rng }
import /demo/sky { observe }

// In how many of some noisy sweeps the bins that aren't watched stay in one pool.
pub fn unsplit_sweeps(
  detector: Detector,
  rates: [F64],
  sweeps: Int,
  edit rng: Rng,
  watched: [Int] = [],
) -> Int {
  pools = Set.of(watched).size + 1
  var encoder = Encoder(detector, 2048), packet = [u8(0); 2048], unsplit = 0
  for _ in 0..sweeps {
    size = encoder.encode(observe(rates, edit rng), edit packet, watched)
    if flyby.decode(detector, packet[..size]).pools.size == pools { unsplit += 1 }
  }

  unsplit
}

// Panics unless that's at least 95 sweeps of 100. It's for the scripts in test/.
pub fn check_stays_pooled(
  detector: Detector,
  rates: [F64],
  sweeps: Int,
  edit rng: Rng,
  watched: [Int] = [],
) {
  unsplit = unsplit_sweeps(detector, rates, sweeps, edit rng, watched)
  if 100 * unsplit < 95 * sweeps {
    mean = rates.sum() / F64(rates.size)
    panic("noise of mean {mean} stayed in one pool in only {unsplit} sweeps of {sweeps}")
  }
}
