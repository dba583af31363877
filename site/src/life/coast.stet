// The lie of the land. The world is a picture that's seen from the sea, with x running right and y
// down: first sky, then snowfields, cliffs, a beach and the water. The birds and the shaders both
// go by these curves, so what's drawn is where the birds think it is.
import shading { Vec2, mix, sin, vec2 }

pub const width: F32 = 1600
pub const height: F32 = 1000

// The scenery goes on this far past each end of the birds' range, to fill a wide window.
pub const margin: F32 = 384

pub const horizon: F32 = 225

pub const roost: Vec2 = vec2(760, 372)

pub fn waterline(x: F32) -> F32 {
  722 + sin(x * 0.0062 + 0.6) * 30 + sin(x * 0.0151 + 2) * 15 + sin(x * 0.043) * 4
}

pub fn cliff_foot(x: F32) -> F32 { waterline(x) - 74 - sin(x * 0.009 + 1) * 8 }

pub fn cliff_top(x: F32) -> F32 {
  cliff_foot(x) - 56 - sin(x * 0.0081 + 1.1) * 32 - sin(x * 0.027) * 9
}

// The middle of the beach, where the sea leaves things.
pub fn tideline(x: F32) -> Vec2 { vec2(x, waterline(x) - 38) }

// How large a thing is drawn at this y, since what's inland is farther away.
pub fn scale_at(y: F32) -> F32 { mix(0.62, 1, (y - horizon) / 460) }
