// The light at one moment. Everything is colored by it, which makes the parts look like one place.
import math { pi }
import shading { Rgb, Vec2, cos, mix, rgb, saturate, sin, smoothstep, vec2 }
import ../life/coast
import ../life/day { Day, sunrise, sunset }

// `ambient` comes from the whole sky, and `direct` from the sun or the moon, which is at `source`.
// `shadow` is where the top of a thing that's 1.0 tall casts its shadow. `pixel` is the width of
// one of the screen's pixels, in the world's units.
pub data Light {
  time: F32,
  night: F32,
  ambient: Rgb,
  direct: Rgb,
  zenith: Rgb,
  haze: Rgb,
  source: Vec2,
  shadow: Vec2,
  pixel: F32,
}

pub fn Light.new(day: Day, time: F32, pixel: F32) -> Light {
  night = day.darkness()
  is_moonlit = day.hour > sunset + 2.5
  arc = if is_moonlit {
    (day.hour - sunset - 2.5) / 14.5
  } else {
    (day.hour - sunrise + 2) / (sunset - sunrise + 3)
  }

  // The winter sun never climbs far, so even noon has long shadows.
  altitude = sin(arc * pi)
  noon = if is_moonlit { 0 } else { smoothstep(0.2, 0.85, altitude) }
  sunlight = rgb(0.78, 0.47, 0.17).mix(rgb(0.6, 0.48, 0.3), noon)
  Light {
    time,
    night,
    ambient: rgb(0.23, 0.29, 0.5)
      .mix(rgb(0.38, 0.49, 0.69), noon)
      .mix(rgb(0.04, 0.08, 0.17), night),
    direct: (if is_moonlit { rgb(0.05, 0.1, 0.12) } else { sunlight })
      * smoothstep(0, 0.2, altitude),
    zenith: rgb(0.08, 0.11, 0.3)
      .mix(rgb(0.13, 0.3, 0.58), noon)
      .mix(rgb(0.002, 0.005, 0.02), night),
    haze: rgb(0.95, 0.45, 0.3)
      .mix(rgb(0.74, 0.78, 0.82), noon)
      .mix(rgb(0.02, 0.06, 0.11), night * (2 - night)),
    source: vec2(
      mix(0.2, 0.8, arc) * coast.width,
      coast.horizon - 40 - altitude.abs().sqrt() * 104,
    ),
    shadow: vec2(cos(arc * pi) * 1.1, 0.5) * mix(1.5, 0.85, saturate(altitude)),
    pixel,
  }
}

// How a surface of this color looks when `exposure` of the direct light reaches it.
pub fn Light.on(self, color: Rgb, exposure: F32) -> Rgb { color * (@ambient + @direct * exposure) }

// How much of a pixel a shape covers, given the distance to its outline, which is negative inside.
pub fn Light.coverage(self, distance: F32) -> F32 { saturate(0.5 - distance / @pixel) }

// Far things fade into the color of the sky at the horizon.
pub fn Light.through_air(self, color: Rgb, y: F32) -> Rgb {
  color.mix(@haze.mix(@ambient, 0.35), smoothstep(coast.horizon + 190, coast.horizon - 60, y) * 0.6)
}
