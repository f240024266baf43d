// Makes up the numbers of a run of sweeps.

import random { Rng }

// Steps that are round numbers, or multiples of a pool's size, are the likeliest to keep in step.
pub fn steady_step(pool_size: Int, edit rng: Rng) -> Int {
  step = match rng.below(4) {
    0 => 1 << rng.below(53)
    1 => Int(10).pow(rng.below(16))
    2 => pool_size * rng.between(1, 1000)
    else => rng.between(1, 1 << rng.below(53))
  }

  if rng.chance(0.2) { -step } else { step }
}
