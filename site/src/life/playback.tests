// Runs a whole world on, for tests that need it at a given time. They all go by the coast's clock.
import ./day { Day }
import ./world { World, opening_seconds }

// This stops at the first frame that ends at that time or after it.
pub fn run_until(edit world: World, time: Day, frame: F32 = 0.1) {
  while time.seconds_since(world.habitat.day) > 0.0 { world.advance(frame) }
}

// The page's tests run it at four frames a second.
const page_frame: F32 = 0.25

// Runs the opening world as the page does, until this long after the page opened. It aims half a
// frame short, so that rounding in the clock can't add a frame.
pub fn play_until(edit world: World, since_opening: Duration) {
  seconds = opening_seconds + F32(since_opening.ms()) / 1000 - page_frame / 2
  days = (seconds / day.day_seconds).floor()
  time = Day { number: 1 + days.to_int_clamped(), hour: seconds - days * day.day_seconds }
  run_until(edit world, time, frame: page_frame)
}

// The simulation is the same everywhere, so a page's test can work out from this where each thing
// should be.
pub fn world_after(since_opening: Duration) -> World {
  var world = World.at_opening()
  play_until(edit world, since_opening)
  world
}
