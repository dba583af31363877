// All that a raven can sense or change, apart from the other ravens.
import random { Rng }
import ./day { Day }

pub data Habitat { rng: Rng, day: Day = Day {} }

// A random number from `low` to `high`.
pub fn Habitat.roll(edit self, low: F32 = 0, high: F32 = 1) -> F32 {
  low + F32(@rng.float()) * (high - low)
}
