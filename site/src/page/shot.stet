// What the camera has to show, for a carcass that the viewer has gone to or a bird that's watched.
import shading { Vec2, vec2 }
import ../life/carcass { Carcass, Species }
import ../life/coast
import ../life/raven { Raven }

// A rectangle, from its top left corner to its bottom right.
pub data Area { from: Vec2, to: Vec2 }

pub fn Area.size(self) -> Vec2 { @to - @from }

// The view is centered on `place` and is `width` across, as long as that leaves `area` in sight.
pub data Shot { place: Vec2, width: F32, area: Area }

// How much of the coast is shown round a bird, and round a carcass.
const width_for_a_bird: F32 = 700
const width_for_a_carcass: F32 = 440

// A bird's ring, with some to spare.
const elbow_room: Vec2 = vec2(50, 50)

pub fn Shot.of_raven(raven: Raven) -> Shot {
  place = raven.body.in_picture()
  area = Area { from: place - elbow_room, to: place + elbow_room }
  Shot { place, width: width_for_a_bird, area }
}

// How far a crowd spreads from its carcass's middle. feeding.place_for has a bird wait up to three
// quarters of the animal's length away, and `waiting_room` more.
pub fn crowd_reach(species: Species) -> F32 { species.length * 0.75 + waiting_room + half_a_bird }

const waiting_room: F32 = 46
const half_a_bird: F32 = 20

// A bird stays within the coast's ends, but its body may stick out this far.
const past_the_ends: F32 = 15

// The crowd flutters up this far above the tideline, and with the carcass's ring reaches this far
// below it.
const room_above: F32 = 70
const room_below: F32 = 50

// The beach curves, so its height is taken at the ends of this many stretches.
const stretches = 16

// The view is centered this far above the ground, where the animal's back and the birds are.
const eye_level: F32 = 20

// Its crowd stands along the beach to either side. The carcass itself may still be washing in.
pub fn Shot.of_carcass(carcass: Carcass) -> Shot {
  west = max(carcass.at.x - crowd_reach(carcass.species), -past_the_ends)
  east = min(carcass.at.x + crowd_reach(carcass.species), coast.width + past_the_ends)
  var top = carcass.at.y, bottom = carcass.drifting_at().y
  for k in 0..=stretches {
    beach = coast.tideline(west + (east - west) * F32(k) / F32(stretches))
    (top, bottom) = (min(top, beach.y), max(bottom, beach.y))
  }

  Shot {
    place: carcass.at - vec2(0, eye_level),
    width: width_for_a_carcass,
    area: Area { from: vec2(west, top - room_above), to: vec2(east, bottom + room_below) },
  }
}
