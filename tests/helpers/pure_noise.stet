// Measures how seldom pure noise is split, for the scripts in test/.

import flyby { Detector, Encoder }
import random { Rng }
import /demo/sky { observe }

// Panics unless the bins that aren't watched stay in one pool in at least 95 sweeps of 100.
pub fn check_stays_pooled(
  detector: Detector,
  rates: [F64],
  sweeps: Int,
  edit rng: Rng,
  watched: [Int] = [],
) {
  pools = Set.of(watched).size + 1
  var encoder = Encoder(detector, 2048), packet = [u8(0); 2048], whole_sweeps = 0
  for _ in 0..sweeps {
    size = encoder.encode(observe(rates, edit rng), edit packet, watched)
    if flyby.decode(detector, packet[..size]).pools.size == pools { whole_sweeps += 1 }
  }

  if 100 * whole_sweeps < 95 * sweeps {
    mean = rates.sum() / F64(rates.size)
    panic("noise of mean {mean} stayed in one pool in only {whole_sweeps} sweeps of {sweeps}")
  }
}
