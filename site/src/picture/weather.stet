// Fog and falling snow, which lie over everything else.
import shading { Camera2d, Rgba, Vec2, gray, modulo, random, rgb, sin, smoothstep, vec2 }
import ../life/fog
import ./light { Light }
import ./marks { Mark, dot }
import ./shapes { noise, rough }

// It's never quite opaque, so that the viewer can still make out what the birds can't.
pub fn fog_at(cells: [F32], at: Vec2, light: Light) -> Rgba? {
  drift = at * vec2(0.007, 0.017) - vec2(light.time * 0.07, 0)
  swirl = vec2(noise(drift), noise(drift + 9)) - 0.5
  thickness = fog.thickness(cells, at + swirl * vec2(90, 50))
  if thickness == 0 { return none }

  // Each billow is lit on top, and shaded underneath.
  place = drift * 1.7 + swirl * 0.8 + vec2(0, light.time * 0.03)
  billows = rough(place)
  lit = smoothstep(-0.3, 0.3, billows - rough(place - vec2(0, 0.3)))
  body = smoothstep(0, 0.9, thickness * (0.15 + billows * 1.4))
  light.on(rgb(0.6, 0.66, 0.7).mix(gray(0.95), lit), 0.3 + lit * 0.5)
    .with_alpha(body * (0.58 + billows * 0.3))
}

// Flurries come and go. The flakes are near the viewer, so they keep their size as the camera
// zooms.
pub fn snowflakes(view: Camera2d, light: Light) -> List<Mark> {
  flurry = 0.15 + smoothstep(-0.3, 0.9, sin(light.time * 0.045)) * 0.85
  List.filled_by(420, k => {
    nearness = random(k * 3).powi(2)
    fall = light.time * (0.025 + nearness * 0.05)
    sway = sin(light.time * 0.8 + F32(k)) * 0.006
    uv = vec2(modulo(random(k * 3 + 1) + fall * 0.4 + sway, 1), modulo(random(k * 3 + 2) + fall, 1))
    opacity = smoothstep(0, 0.1, flurry - F32(k) / 420) * 0.75
    radius = view.size.length() * (0.0003 + nearness * 0.0008)
    dot(view.top_left + uv * view.size, radius, (light.on(gray(1), 1) + 0.1).with_alpha(opacity))
  })
}
