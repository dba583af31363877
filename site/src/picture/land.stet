// The snowfields, the cliffs and the beach.
import shading { Rgb, Rgba, Vec2, abs, gray, mix, rgb, saturate, sin, smoothstep, vec2 }
import ../life/coast { horizon }
import ./light { Light }
import ./shapes { cell_random, distance_to_speck, noise, rough }
import ./sky { aurora_green }

pub const snow: Rgb = rgb(0.93, 0.95, 0.98)

// The curves that the birds go by are smooth, so the rock's edges are roughened here.
fn ragged_top(x: F32) -> F32 {
  coast.cliff_top(x) + noise(vec2(x * 0.085, 0.5)) * 7 + noise(vec2(x * 0.4, 7.5)) * 2 - 3.5
}

fn ragged_foot(x: F32) -> F32 { coast.cliff_foot(x) + rough(vec2(x * 0.05, 2.5)) * 20 - 12 }

// Where a point of the picture lies on the ground, as a map would show it.
fn on_map(at: Vec2) -> Vec2 {
  distance = 620 / (at.y - horizon + 170)
  vec2((at.x - coast.width / 2) * mix(distance, 1, 0.6), distance * -900)
}

fn relief(place: Vec2) -> F32 {
  hills = noise(place * 0.0036)
  drifts = abs(noise(place.rotate(vec2(0.011, 0.005)) + hills * 3) - 0.5)
  hills * 62 - drifts * 15 + noise(vec2(place.x * 0.03 + place.y * 0.02, place.y * 0.13)) * 0.5
}

pub fn snowfield(at: Vec2, light: Light) -> Rgba {
  place = on_map(at)
  fall = (relief(place) - relief(place - light.shadow.normalize_or_zero() * 3)) / 3
  exposure = saturate(0.72 + fall * 2.6)
  lit = light.on(with_river(with_stones(at, light), at, light), exposure) * (0.88 + exposure * 0.13)
  glimmer = aurora_green * (noise(place * 0.002 + light.time * 0.1) * light.night * 0.045)
  light.through_air(lit + glimmer + light.direct * (glitter(at, light) * exposure), at.y)
    .with_alpha(smoothstep(horizon, horizon + 12, at.y))
}

// The wind has scoured some rises down to their stones and dead grass.
fn with_stones(at: Vec2, light: Light) -> Rgb {
  bare = smoothstep(0.6, 0.85, noise(at * vec2(0.008, 0.02) + 31))
  grid = at / vec2(9, 5)
  radius = cell_random(grid + 17).x.powi(4) * bare * 2.2 - 0.5
  snow.mix(rgb(0.3, 0.26, 0.22), light.coverage(distance_to_speck(grid) * 6 - radius) * bare * 0.8)
}

// A frozen river winds down from the mountains.
pub fn river_middle(y: F32) -> F32 {
  down = max(y - horizon, 0)
  1190 + sin(down.sqrt() * 0.72) * (22 + down * 0.13) - down * 0.02
}

fn with_river(ground: Rgb, at: Vec2, light: Light) -> Rgb {
  from_bank = abs(at.x - river_middle(at.y)) - 3 - (at.y - horizon) * 0.075 - noise(at * 0.06) * 6
  if from_bank > 6 { return ground }

  ice = rgb(0.34, 0.6, 0.7).mix(snow, smoothstep(0.35, 0.8, rough(at * vec2(0.03, 0.14))))
  ground.mix(ice * mix(1, 0.72, smoothstep(-7, 0, from_bank)), light.coverage(from_bank * 0.6))
}

fn glitter(at: Vec2, light: Light) -> F32 {
  flash = saturate(sin(light.time * 1.3 + cell_random(at / 11 + 5).x * 90)).powi(24)
  light.coverage(distance_to_speck(at / 11) * 11 - 0.35) * flash
}

// The rock stands in columns, with snow on its ledges and icicles under its lip.
pub fn cliff(at: Vec2, light: Light) -> Rgba? {
  (top, foot) = (ragged_top(at.x), ragged_foot(at.x))
  coverage = light.coverage(max(top - at.y, at.y - foot))
  if coverage == 0 { return none }

  face = vec2(at.x * 0.085 + noise(at * 0.05) * 0.7, at.y * 0.012)
  facing = (rough(face + vec2(0.1, 0)) - rough(face - vec2(0.1, 0))) * light.shadow.x
  stone = rgb(0.11, 0.115, 0.14).mix(rgb(0.38, 0.34, 0.33), smoothstep(0.25, 0.8, rough(face)))

  ledges = rough(vec2(at.x * 0.035, at.y * 0.2 + noise(vec2(face.x, 1.5)) * 2.2))
  drifted = smoothstep(0.66, 0.69, ledges + smoothstep(foot - 16, foot + 4, at.y) * 0.25)
  icicle = noise(vec2(at.x * 0.75, 4.5)).powi(3) * noise(vec2(at.x * 0.03, 9.5)) * 30 + 2.5
  frosted = stone
    .mix(snow * 0.85, drifted)
    .mix(rgb(0.68, 0.85, 0.95), light.coverage((at.y - top - icicle) * 0.5))
  light.on(frosted, saturate(0.15 + facing * 5)).with_alpha(coverage)
}

// Snow reaches nearly to the water, which has washed a strip of black shingle.
pub fn beach(at: Vec2, light: Light) -> Rgba? {
  foot = coast.cliff_foot(at.x)
  if at.y < foot - 13 { return none }

  lumps = rough(at * vec2(0.04, 0.1))
  shade_x = at.x - light.shadow.x * 24
  shade_reach = (coast.cliff_foot(shade_x) - coast.cliff_top(shade_x)) * light.shadow.y * 0.6
    + noise(vec2(shade_x * 0.085, 0.5)) * 7
  exposure = smoothstep(-3, 3, at.y - foot - shade_reach) * (0.5 + lumps * 0.6)

  washed = at.y - coast.waterline(at.x) + 7 + lumps * 12
  pebbles = smoothstep(0.3, 0.8, noise(at.rotate(vec2(0.5, 0.3)) * vec2(1, 1.3)))
  shingle = rgb(0.09, 0.095, 0.11) * (0.7 + pebbles * 1.1)
  ground = (snow * mix(0.8, 1, smoothstep(0, 12, at.y - foot))).mix(
    shingle,
    smoothstep(-1, 1, washed + pebbles * 3),
  )
  light.on(ground, exposure).opaque()
}
