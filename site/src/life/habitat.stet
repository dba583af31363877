// All that a raven can sense or change, apart from itself.
import random { Rng }
import ./day { Day }
import ./fog { Fog }
import ./raven { Glimpse }
import ./shore { Shore }

pub data Habitat {
  rng: Rng,
  day: Day = Day {},
  shore: Shore = Shore {},
  fog: Fog = Fog.new(),
  glimpses: List<Glimpse> = [],
}

// A random number from `low` to `high`.
pub fn Habitat.roll(edit self, low: F32 = 0, high: F32 = 1) -> F32 {
  low + F32(@rng.float()) * (high - low)
}
