// What the camera has to show, for a carcass that the viewer has gone to or a bird that's watched.
import shading { Vec2, vec2 }
import ../life/carcass { Carcass }
import ../life/coast
import ../life/raven { Raven }

// A rectangle, from its top left corner to its bottom right.
pub data Area { from: Vec2, to: Vec2 }

pub fn Area.size(self) -> Vec2 { @to - @from }

// The view is centered on `place` and is `width` across, as long as that leaves `area` in sight.
pub data Shot { place: Vec2, width: F32, area: Area }

// A bird's ring, with some to spare.
const elbow_room: Vec2 = vec2(50, 50)

pub fn Shot.of_raven(raven: Raven) -> Shot {
  place = raven.body.in_picture()
  Shot { place, width: 700, area: Area { from: place - elbow_room, to: place + elbow_room } }
}

// Its crowd stands along the beach to either side, and flutters up from there. The carcass itself
// may still be washing in.
pub fn Shot.of_carcass(carcass: Carcass) -> Shot {
  reach = carcass.species.length * 0.75 + 66
  (west, east) = (max(carcass.at.x - reach, -15), min(carcass.at.x + reach, coast.width + 15))
  var top = carcass.at.y, bottom = carcass.drifting_at().y
  for k in 0..=16 {
    beach = coast.tideline(west + (east - west) * F32(k) / 16)
    (top, bottom) = (min(top, beach.y), max(bottom, beach.y))
  }

  Shot {
    place: carcass.at - vec2(0, 20),
    width: 440,
    area: Area { from: vec2(west, top - 70), to: vec2(east, bottom + 50) },
  }
}
