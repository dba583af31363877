// Fog, which lies over everything else.
import shading { Rgba, Vec2, gray, rgb, smoothstep, vec2 }
import ../life/fog
import ./light { Light }
import ./shapes { noise, rough }

// It's never quite opaque, so that the viewer can still make out what the birds can't.
pub fn fog_at(cells: [F32], at: Vec2, light: Light) -> Rgba? {
  drift = at * vec2(0.007, 0.017) - vec2(light.time * 0.07, 0)
  swirl = vec2(noise(drift), noise(drift + 9)) - 0.5
  thickness = fog.thickness(cells, at + swirl * vec2(90, 50))
  if thickness == 0 { return none }

  // Each billow is lit on top, and shaded underneath.
  place = drift * 1.7 + swirl * 0.8 + vec2(0, light.time * 0.03)
  billows = rough(place)
  lit = smoothstep(-0.3, 0.3, billows - rough(place - vec2(0, 0.3)))
  body = smoothstep(0, 0.9, thickness * (0.15 + billows * 1.4))
  light.on(rgb(0.6, 0.66, 0.7).mix(gray(0.95), lit), 0.3 + lit * 0.5)
    .with_alpha(body * (0.58 + billows * 0.3))
}
