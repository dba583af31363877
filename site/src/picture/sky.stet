// The sky, with its sun, moon, clouds and aurora, and the mountains that stand against it.
import shading { Rgb, Vec2, abs, exp, gray, mix, rgb, saturate, sin, smoothstep, vec2 }
import ../life/coast { horizon }
import ./light { Light }
import ./shapes { cell_random, distance_to_speck, noise, rough }

pub const aurora_green: Rgb = rgb(0.05, 0.75, 0.36)

pub fn color_at(at: Vec2, light: Light) -> Rgb {
  var color = open_sky(at, light)
  for range in 0..3 { color = with_mountains(color, at, F32(range), light) }
  color
}

fn open_sky(at: Vec2, light: Light) -> Rgb {
  up = (horizon - at.y) / horizon
  from_source = (at - light.source).length()
  glow = light.direct * (exp(-from_source / 170) * 0.55 + exp(-from_source / 28))
  disc = light.direct * (light.coverage(from_source - 13) * 9)
  clear = light.zenith.mix(light.haze, exp(-up * 2.3))
    + glow
    + disc
    + (stars(at, light) + aurora(at, light)) * light.night

  wisps = rough(vec2(at.x * 0.003 - light.time * 0.012, at.y * 0.034 + at.x * 0.002))
  cloud = light.haze * 0.75 + light.ambient * 0.25 + glow * 1.2
  clear.mix(cloud, smoothstep(0.52, 0.85, wisps) * 0.7 * (1 - light.night * 0.8))
}

fn stars(at: Vec2, light: Light) -> Rgb {
  luck = cell_random(at / 17 + 40)
  twinkle = 0.7 + sin(light.time * 3 + luck.y * 50) * 0.3
  gray(light.coverage(distance_to_speck(at / 17) * 17 - 0.55) * luck.x.powi(5) * twinkle)
}

// A curtain has a sharp lower hem, and fades upward in rays from green to violet.
fn aurora(at: Vec2, light: Light) -> Rgb {
  var sum = gray(0)
  for k in 0..2 {
    drift = light.time * 0.12 + F32(k) * 7
    hem = 55
      + F32(k) * 40
      + noise(vec2(at.x * 0.0035 + drift * 0.5, drift)) * 85
      + sin(at.x * 0.019 + drift * 5) * 7
    above = hem - at.y
    rays = 0.45 + noise(vec2(at.x * 0.07 + above * 0.01 + drift * 6, drift * 3)) * 0.55
    strength = smoothstep(-14, 12, above) * 0.8 * exp(-max(above, 0) / (42 * rays)) * rays
    sum += aurora_green.mix(rgb(0.4, 0.1, 0.6), saturate(above / 95))
      * (strength * smoothstep(0.15, 0.7, noise(vec2(at.x * 0.003 - drift, F32(k)))))
  }

  sum
}

// Range 0 is the farthest and tallest. Its gullies slant down from the peaks, and face two ways.
fn with_mountains(behind: Rgb, at: Vec2, range: F32, light: Light) -> Rgb {
  ridge = skyline(at.x, range)
  if at.y < ridge - light.pixel { return behind }

  below = at.y - ridge
  gullies = rough(vec2(at.x * 0.035, at.y * 0.03) + range * 9)
  face_x = at.x + (gullies - 0.5) * below * 2.2
  slope = (skyline(face_x + 3, range) - skyline(face_x - 3, range)) / 6
  lit = smoothstep(-0.12, 0.12, slope * (light.source.x - at.x) / (abs(light.source.x - at.x) + 90))
  crags = smoothstep(0.56, 0.64, rough(vec2(face_x * 0.16, at.y * 0.07))) * smoothstep(60, 5, below)
  rock = light.on(rgb(0.56, 0.63, 0.76).mix(rgb(0.16, 0.19, 0.27), crags), lit * 0.9)
  mist = mix(0.36 - range * 0.14, 0.6, smoothstep(horizon - 30, horizon + 5, at.y))
  behind.mix(rock.mix(light.haze.mix(light.ambient, 0.35), mist), light.coverage(-below))
}

fn skyline(x: F32, range: F32) -> F32 {
  peaks =
    peak(x * 0.0042 + range * 3.3) * 0.68 + peak(x * 0.013 + range) * 0.24 + peak(x * 0.041) * 0.08
  horizon + 6 - peaks * peaks * (112 - range * 32)
}

fn peak(x: F32) -> F32 { 1 - abs(noise(vec2(x, 3.5)) * 2 - 1) }
