// All that a raven can sense or change, apart from the other ravens.
import random { Rng }
import ./day { Day }
import ./shore { Shore }

pub data Habitat { rng: Rng, day: Day = Day {}, shore: Shore = Shore {} }

// A random number from `low` to `high`.
pub fn Habitat.roll(edit self, low: F32 = 0, high: F32 = 1) -> F32 {
  low + F32(@rng.float()) * (high - low)
}
