// One raven, and what it's busy with.
import shading { Vec2 }
import ../rules/census { RavenId, resident_count }
import ./body { Body }
import ./roost { Perch }

pub type Errand = roosting | searching(goal: Vec2) | resting(perch: Perch) | homing

// `elapsed` is how long it has been on this errand. It sleeps at `home` until the hour `rises_at`.
pub data Raven {
  id: RavenId,
  home: Perch,
  body: Body,
  errand: Errand = :roosting,
  elapsed: F32 = 0,
  rises_at: F32 = 0,
}

pub fn Raven.new(id: RavenId) -> Raven {
  home = roost.perches[id - resident_count]
  Raven { id, home, body: Body.new(home, id) }
}

pub fn Raven.begin(edit self, errand: Errand) { (@errand, @elapsed) = (errand, 0) }

// A number from 0.0 to 1.0 that never changes for this bird, and differs for each `trait_number`.
pub fn Raven.quirk(self, trait_number: Int) -> F32 { shading.random(@id * 16 + trait_number) }
