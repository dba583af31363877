// Small marks on the picture, each of which is a stroke with round ends.
import shading { Quad, Rgb, Rgba, Vec2, abs, rgb, vec2 }
import ../life/hoarding
import ../life/world { World }
import ./light { Light }
import ./shapes { taper }

pub data Mark { from: Vec2, to: Vec2, radius: F32, color: Rgba }

pub fn dot(at: Vec2, radius: F32, color: Rgba) -> Mark {
  Mark { from: at, to: at + vec2(0.01, 0), radius, color }
}

pub fn Mark.quad(self, light: Light) -> Quad { Quad.stroke(@from, @to, @radius + light.pixel) }

pub fn Mark.color_at(self, at: Vec2, light: Light) -> Rgba {
  distance = taper(at, @from, @to, @radius, @radius)
  @color.rgb().with_alpha(@color.a * light.coverage(distance))
}

pub const meat: Rgb = rgb(0.55, 0.03, 0.03)

// Each hidden portion shows as a speck of red in a scuffed patch of snow.
pub fn caches(world: World, light: Light) -> List<Mark> {
  var marks = List<Mark>()
  for _, carcass in world.habitat.shore.carcasses {
    for cache in carcass.feast.food.caches {
      if world.ravens[cache.owner].errand == :hiding(cache.spot) { continue }
      at = hoarding.place_of(cache.spot)
      scuff = (light.on(rgb(0.7, 0.7, 0.8), 0)).with_alpha(0.55)
      marks.push(Mark { from: at - vec2(1.8, 0), to: at + vec2(1.8, 0), radius: 1.9, color: scuff })
      marks.push(dot(at, 1.2, light.on(meat, 0.8).opaque()))
    }
  }

  marks
}
