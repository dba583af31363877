// The sea, with its surf, its glitter and its drifting ice.
import math { tau }
import shading {
  Quad, Rgb, Rgba, Vec2, abs, direction, exp, fract, modulo, random, rgb, sin, smoothstep, vec2,
}
import ../life/coast
import ./land { snow }
import ./light { Light }
import ./shapes { noise, rough }
import ./sky { aurora_green }

// How far a point is out from the water's edge, which laps up and down the shingle.
fn offshore(at: Vec2, light: Light) -> F32 {
  at.y
    - coast.waterline(at.x)
    + sin(light.time * 1.1 + at.x * 0.012) * 3
    + noise(vec2(at.x * 0.08, light.time * 0.4)) * 3
    - 2
}

pub fn color_at(at: Vec2, light: Light) -> Rgba? {
  out = offshore(at, light)
  if out < -light.pixel { return none }
  water(at, out, light)
    .mix(light.on(snow, 0.6), surf(at, out, light))
    .with_alpha(light.coverage(-out))
}

fn water(at: Vec2, out: F32, light: Light) -> Rgb {
  swell = noise(vec2(at.x * 0.008, at.y * 0.04 + light.time * 0.3))
  ripples = rough(vec2(at.x * 0.04 + light.time * 0.15, at.y * 0.24 + swell * 3 + light.time * 0.5))
  depths = rgb(0.035, 0.2, 0.22).mix(rgb(0.008, 0.04, 0.075), smoothstep(-20, 130, out))
  mirrored =
    (light.haze * 0.1 + light.zenith * 0.14) * smoothstep(0.3, 0.9, ripples * 0.6 + swell * 0.4)

  // The sun lays a path of glints on the water below it, and the aurora a fainter one.
  path = exp(-(abs(at.x - light.source.x) / (70 + max(out, 0) * 0.4)).powi(2))
  glints = light.direct * (path * (smoothstep(0.62, 0.74, ripples) * 1.3 + 0.06))
  green = aurora_green * (
    light.night * noise(vec2(at.x * 0.005 - light.time * 0.1, 1.5)).powi(2) * ripples.powi(3) * 0.3
  )
  light.on(depths, 0.5) + mirrored + glints + green
}

// Each wave has a sharp front toward the shore, and trails lace behind it.
fn surf(at: Vec2, out: F32, light: Light) -> F32 {
  if out > 70 { return 0 }
  lace = rough(at * vec2(0.11, 0.26) + vec2(0, light.time * 0.3))
  wave = fract(out / 34 + light.time * 0.175 + noise(vec2(at.x * 0.012, 6.5)) * 0.9)
  crest = smoothstep(0, 0.05, wave) * exp(-wave * 4.5) * smoothstep(70, 10, out)
  smoothstep(0.62, 0.9, max(crest, exp(-max(out, 0) / 5)) * 0.72 + lace * 0.56) * 0.9
}

pub data Floe { at: Vec2, radius: F32, seed: F32 }

pub fn floes(time: F32) -> List<Floe> {
  List.filled_by(190, k => Floe.new(k, time)).sorted_by(floe => floe.at.y)
}

// The floes drift east in loose rafts, and start again once they're out of sight.
fn Floe.new(k: Int, time: F32) -> Floe {
  (raft, beyond) = (k % 12, coast.margin + 50)
  scatter = direction(random(k * 3 + 50) * tau) * random(k * 3 + 51).sqrt() * vec2(150, 42)
  drift = F32(raft) * 213 + scatter.x + time * (1.2 + random(raft))
  x = modulo(drift, coast.width + beyond * 2) - beyond
  y = 835 + random(raft + 20) * 190 + scatter.y + sin(time * 0.9 + x * 0.01) * 1.2
  Floe { at: vec2(x, y), radius: 3 + random(k * 3 + 52).powi(6) * 26, seed: F32(k) }
}

pub fn Floe.quad(self) -> Quad { Quad.rectangle(@at, vec2(2.6, 1.7) * @radius + 3, 0) }

// A floe has a pale top, a blue side, and a green skirt under the water.
pub fn Floe.color_at(self, at: Vec2, light: Light) -> Rgba {
  top = @distance_to(at)
  side = @distance_to(at - vec2(0, 0.8 + @radius * 0.07))
  frost = snow * (0.68 + noise(at * vec2(0.15, 0.4)) * 0.2)
  color = rgb(0.08, 0.42, 0.45)
    .mix(rgb(0.3, 0.52, 0.66), light.coverage(side))
    .mix(frost, light.coverage(top))
  light.on(color, light.coverage(top) * 0.7)
    .with_alpha(max(light.coverage(min(top, side)), smoothstep(@radius * 0.12, 0, side) * 0.4))
}

// Its outline is cut by straight cracks, each at its own distance from the middle.
fn Floe.distance_to(self, at: Vec2) -> F32 {
  var distance: F32 = -99
  for k in 0..7 {
    turn = F32(k) * 0.9 + @seed
    reach = @radius * (0.75 + sin(turn * @seed) * 0.25)
    distance = max(distance, ((at - @at) * vec2(1, 2.2)).dot(direction(turn)) - reach)
  }

  distance * 0.6
}
