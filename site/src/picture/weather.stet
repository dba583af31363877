// Fog and falling snow, which lie over everything else.
import shading { Camera2d, Rgba, Vec2, gray, mix, modulo, random, rgb, sin, smoothstep, vec2 }
import ../life/fog
import ./light { Light }
import ./marks { Mark, dot }
import ./shapes { noise, rough }

// A bank is drawn out to where it's this thick.
const edge: F32 = 0.08

// It's grayer than any snow, and has a dark outline. It's never quite opaque, so that the viewer
// can still make out what the birds can't.
pub fn fog_at(cells: [F32], at: Vec2, light: Light) -> Rgba? {
  drift = at * vec2(0.007, 0.017) - vec2(light.time * 0.07, 0)
  swirl = vec2(noise(drift * 4), noise(drift * 4 + 9)) - 0.5

  // The edge only wavers a little, so that it stays where the birds' sight begins to fail.
  spot = at + swirl * vec2(22, 14)
  thickness = fog.thickness(cells, spot)
  if thickness == 0 { return none }

  // The outline keeps its width wherever the fog rises steeply, and fades as the bank flattens.
  slope = slope_at(cells, spot)
  depth = (thickness - edge) / max(slope, 0.0001)
  outline = light.coverage(depth - max(light.pixel * 2.5, 2.5)) * smoothstep(0, 0.004, slope)

  // Each billow is lit on top, and shaded underneath.
  place = drift * 1.7 + swirl * 0.25 + vec2(0, light.time * 0.03)
  billows = rough(place)
  lit = smoothstep(-0.25, 0.25, billows - rough(place - vec2(0, 0.3)))
  color = light.on(rgb(0.37, 0.38, 0.44).mix(rgb(0.68, 0.68, 0.72), lit), 0.3 + lit * 0.4)
  opacity = smoothstep(edge, 0.55, thickness).sqrt() * (0.66 + billows * 0.2 - light.night * 0.18)
  color.mix(light.on(rgb(0.13, 0.14, 0.2), 0.5), outline)
    .with_alpha(mix(opacity, 0.9, outline) * light.coverage(-depth))
}

// How fast the fog thickens, in whichever direction that's fastest.
fn slope_at(cells: [F32], at: Vec2) -> F32 {
  (across, down) = (vec2(3, 0), vec2(0, 3))
  vec2(
    fog.thickness(cells, at + across) - fog.thickness(cells, at - across),
    fog.thickness(cells, at + down) - fog.thickness(cells, at - down),
  ).length() / 6
}

// Flurries come and go. The flakes are near the viewer, so they keep their size as the camera
// zooms.
pub fn snowflakes(view: Camera2d, light: Light) -> List<Mark> {
  flurry = 0.15 + smoothstep(-0.3, 0.9, sin(light.time * 0.045)) * 0.85
  List.filled_by(420, k => {
    nearness = random(k * 3).powi(2)
    fall = light.time * (0.025 + nearness * 0.05)
    sway = sin(light.time * 0.8 + F32(k)) * 0.006
    uv = vec2(modulo(random(k * 3 + 1) + fall * 0.4 + sway, 1), modulo(random(k * 3 + 2) + fall, 1))
    opacity = smoothstep(0, 0.1, flurry - F32(k) / 420) * 0.75
    radius = view.size.length() * (0.0003 + nearness * 0.0008)
    dot(view.top_left + uv * view.size, radius, (light.on(gray(1), 1) + 0.1).with_alpha(opacity))
  })
}
