// Patterns and outlines that several shaders share.
import shading { Vec2, floor, fract, mix, saturate, vec2 }

// Adding this to a whole number leaves that number in the low bits of the float.
const bit_aligner: F32 = 12_582_912

// A number from 0.0 to 1.0 that looks random, for a point of a unit grid. The scenery takes dozens
// for each pixel, so this keeps to 32 bits, where shading's own takes an Int.
fn hash(corner: Vec2) -> F32 {
  (x, y) = ((corner.x + bit_aligner).bits(), (corner.y + bit_aligner).bits())
  mixed = (x *% 0x9e3779b1) ^ (y *% 0x85ebca77)
  F32(((mixed ^ (mixed >> 15)) *% 0x2c1b3c6d) >> 8) / 16_777_216
}

// Smooth noise from 0.0 to 1.0, whose bumps are about 1.0 apart.
pub fn noise(at: Vec2) -> F32 {
  corner = at.map(floor)
  blend = (at - corner).map(t => t * t * (3 - 2 * t))
  upper = mix(hash(corner), hash(corner + vec2(1, 0)), blend.x)
  lower = mix(hash(corner + vec2(0, 1)), hash(corner + 1), blend.x)
  mix(upper, lower, blend.y)
}

// Noise at three scales, from 0.0 to 1.0. Rotating by a long vector also scales, and hides the
// grid.
pub fn rough(at: Vec2) -> F32 {
  noise(at) * 0.58
    + noise(at.rotate(vec2(1.9, 1.1))) * 0.28
    + noise(at.rotate(vec2(2.3, 4.6))) * 0.14
}

// Two random numbers from 0.0 to 1.0, which are the same all over one square of a unit grid.
pub fn cell_random(at: Vec2) -> Vec2 {
  vec2(hash(at.map(floor)), hash(at.map(floor) + vec2(37, 59)))
}

// The distance to a dot that's placed at random in each square of a unit grid.
pub fn distance_to_speck(at: Vec2) -> F32 {
  (at - at.map(floor) - cell_random(at) * 0.6 - 0.2).length()
}

// The distance to a round-ended stroke whose radius changes evenly from one end to the other.
pub fn taper(at: Vec2, from: Vec2, to: Vec2, from_radius: F32, to_radius: F32) -> F32 {
  along = saturate((at - from).dot(to - from) / max((to - from).length_squared(), 0.000001))
  (at - from.mix(to, along)).length() - mix(from_radius, to_radius, along)
}
