// A plain model of how far a raven sees. It shares no code with fog.stet.
import shading { Vec2, vec2 }
import ../carcass { Carcass }
import ../fog { Fog }

// The birds only sample the fog, so the model allows either answer where a wisp could slip between
// their samples, or where rounding could decide.
pub type Sight = plain | doubtful | hidden_by_fog | too_far

pub fn Sight.is_impossible(self) -> Bool { self is :hidden_by_fog | :too_far }

pub fn of_bird(fog: Fog, eye: Vec2, bird: Vec2) -> Sight { judge(fog, eye, bird, 440) }

// A bird sees a carcass by any part of its trunk, which is the middle four fifths of its length.
pub fn of_carcass(fog: Fog, eye: Vec2, carcass: Carcass) -> Sight {
  along = (eye.x - carcass.at.x).clamp(-0.4 * carcass.species.length, 0.4 * carcass.species.length)
  judge(fog, eye, carcass.at + vec2(along, 0), carcass.species.seen_from)
}

const rounding: F32 = 0.1

fn judge(fog: Fog, eye: Vec2, target: Vec2, range: F32) -> Sight {
  distance = (target - eye).length()
  if distance > range + rounding { return :too_far }

  line = List.filled_by(17, k => fog_at(fog, eye + (target - eye) * F32(k) / 16))
  var thickest: F32 = 0
  for thickness in line { thickest = max(thickest, thickness) }

  if distance < reach(range, thickest) - rounding { return :plain }

  // Fog at either end has to count, and so does any bank that fills a quarter of the line.
  var counted = max(line[0], line[16])
  for k in 0..=13 {
    counted = max(counted, min(min(line[k], line[k + 1]), min(line[k + 2], line[k + 3])))
  }

  if distance > reach(range, counted) + rounding { :hidden_by_fog } else { :doubtful }
}

// Sight shortens evenly as the fog thickens, to a fifth of what it was, or to 55 if that's less.
fn reach(range: F32, thickness: F32) -> F32 {
  range * (1 - thickness) + min(range / 5, 55) * thickness
}

// The fog is kept at points that are 20 apart, 81 to a row, and each counts for more when it's
// near.
fn fog_at(fog: Fog, at: Vec2) -> F32 {
  (x, y) = (at.x.clamp(0, 1600) / 20, at.y.clamp(0, 1000) / 20)
  (left, top) = (x.to_int_clamped(0, 79), y.to_int_clamped(0, 49))
  var sum: F32 = 0
  for row in top..=top + 1 {
    for column in left..=left + 1 {
      sum += fog.cells[row * 81 + column] * (1 - (x - F32(column)).abs())
        * (1 - (y - F32(row)).abs())
    }
  }

  min(sum, 1)
}
