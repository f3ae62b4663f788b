// Random numbers and plants, for the tests that try thousands of them.

import random { Rng }
import ./cylinder { Tower }
import ./optics { Position }
import ./tracer { Plant }

pub fn uniform(edit rng: Rng, low: F64, high: F64) -> F64 { low + rng.float() * (high - low) }

// Returns a number whose logarithm is uniform.
pub fn any_scale(edit rng: Rng, low: F64, high: F64) -> F64 {
  uniform(edit rng, low.ln(), high.ln()).exp().clamp(low, high)
}

// The tower may be a needle, a disk or as wide as is allowed, and above or below the mirror.
pub fn any_plant(edit rng: Rng) -> Plant {
  (range, around) = (any_scale(edit rng, 10.0, 2000.0), uniform(edit rng, 0.0, 6.3))
  top = uniform(edit rng, -1.0, 2.0) * any_scale(edit rng, 0.01, 10.0) * range
  Plant {
    mirror: Position { east: 30.0 + range * around.sin(), north: range * around.cos(), up: 3.0 },
    receiver: Position { east: 30.0, north: 0.0, up: top + any_scale(edit rng, 0.01, 2.0) * range },
    tower: Tower {
      radius: range * min(any_scale(edit rng, 0.0005, 1.0), 0.2499),
      foot: top - any_scale(edit rng, 0.001, 30.0) * range,
      top,
    },
  }
}
