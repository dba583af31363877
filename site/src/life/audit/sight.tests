// A plain model of how far a raven sees. It shares no code with fog.stet.
import shading { Vec2, vec2 }
import ../carcass { Carcass }
import ../fog { Fog }

// The model allows either answer where it turns on a wisp that's narrower than a raven's body, or
// on rounding.
pub type Sight = plain | doubtful | hidden_by_fog | too_far

pub fn Sight.is_impossible(self) -> Bool { self is :hidden_by_fog | :too_far }

pub fn of_bird(fog: Fog, eye: Vec2, bird: Vec2) -> Sight { judge(fog, eye, bird, 440) }

// A bird sees a carcass by any part of its trunk, which is the middle four fifths of its length.
pub fn of_carcass(fog: Fog, eye: Vec2, carcass: Carcass) -> Sight {
  along = (eye.x - carcass.at.x).clamp(-0.4 * carcass.species.length, 0.4 * carcass.species.length)
  judge(fog, eye, carcass.at + vec2(along, 0), carcass.species.seen_from)
}

const rounding: F32 = 0.1

fn judge(fog: Fog, eye: Vec2, target: Vec2, range: F32) -> Sight {
  distance = (target - eye).length()
  if distance > range + rounding { return :too_far }

  (wisp, bank) = fog_along(fog, eye, target)
  if distance < reach(range, wisp) - rounding { return :plain }
  if distance > reach(range, bank) + rounding { :hidden_by_fog } else { :doubtful }
}

// The thickest fog anywhere on a line, and the thickest that has to count. That's the fog at either
// end, and any bank that's 5 across.
pub fn fog_along(fog: Fog, from: Vec2, to: Vec2) -> (F32, F32) {
  distance = (to - from).length()
  var bank = max(fog_at(fog, from), fog_at(fog, to))
  var wisp = bank, gone: F32 = 0, last: F32 = 0, last_but_one: F32 = 0
  while gone < distance {
    here = fog_at(fog, from + (to - from) * gone / distance)
    (wisp, bank) = (max(wisp, here), max(bank, min(here, min(last, last_but_one))))
    (last, last_but_one, gone) = (here, last, gone + 2.5)
  }

  (wisp, bank)
}

// Sight shortens evenly as the fog thickens, to a fifth of what it was, or to 55 if that's less.
fn reach(range: F32, thickness: F32) -> F32 {
  range * (1 - thickness) + min(range / 5, 55) * thickness
}

// The fog is kept at points that are 20 apart, 81 to a row, and each counts for more when it's
// near.
fn fog_at(fog: Fog, at: Vec2) -> F32 {
  (x, y) = (at.x.clamp(0, 1600) / 20, at.y.clamp(0, 1000) / 20)
  (left, top) = (x.to_int_clamped(0, 79), y.to_int_clamped(0, 49))
  var sum: F32 = 0
  for row in top..=top + 1 {
    for column in left..=left + 1 {
      sum += fog.cells[row * 81 + column] * (1 - (x - F32(column)).abs())
        * (1 - (y - F32(row)).abs())
    }
  }

  min(sum, 1)
}
