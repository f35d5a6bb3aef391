// Draws random floats for the tests.
import random

pub fn between(edit rng: random.Rng, low: F64, high: F64) -> F64 {
  low + (high - low) * rng.float()
}

// As `between`, but half the time it's one of the ends.
pub fn up_to_limits(edit rng: random.Rng, low: F64, high: F64) -> F64 {
  [low, high, between(edit rng, low, high), between(edit rng, low, high)][rng.below(4)]
}
