// Small marks on the picture: dots, strokes and rings.
import shading { Quad, Rgb, Rgba, Vec2, abs, rgb, vec2 }
import ../life/hoarding
import ../life/world { World }
import ./light { Light }
import ./shapes { taper }

// It's a stroke from `from` to `to`, or else a ring that fills the box between them.
pub data Mark { from: Vec2, to: Vec2, radius: F32, color: Rgba, is_ring: Bool = false }

pub fn dot(at: Vec2, radius: F32, color: Rgba) -> Mark {
  Mark { from: at, to: at + vec2(0.01, 0), radius, color }
}

pub fn ring(at: Vec2, radii: Vec2, color: Rgba) -> Mark {
  Mark { from: at - radii, to: at + radii, radius: 0.9, color, is_ring: true }
}

pub fn Mark.quad(self, light: Light) -> Quad {
  margin = @radius + light.pixel
  if @is_ring {
    return Quad.rectangle(@from.mix(@to, 0.5), @to - @from + margin * 2, 0)
  }

  Quad.stroke(@from, @to, margin)
}

pub fn Mark.color_at(self, at: Vec2, light: Light) -> Rgba {
  distance = if @is_ring { @distance_to_ring(at) } else { taper(at, @from, @to, 0, 0) }
  @color.rgb().with_alpha(@color.a * light.coverage(distance - @radius))
}

// Dividing by the slope keeps the line equally thick all round a flattened ring.
fn Mark.distance_to_ring(self, at: Vec2) -> F32 {
  radii = (@to - @from) / 2
  on_circle = (at - @from) / radii - 1
  abs(on_circle.length() - 1) * max(on_circle.length(), 0.1)
    / max((on_circle / radii).length(), 0.0001)
}

pub const meat: Rgb = rgb(0.55, 0.03, 0.03)

// Each hidden portion shows as a speck of red in a scuffed patch of snow.
pub fn caches(world: World, light: Light) -> List<Mark> {
  var marks = List<Mark>()
  for _, carcass in world.habitat.shore.carcasses {
    for cache in carcass.feast.food.caches {
      if world.ravens[cache.owner].errand == :hiding(cache.spot) { continue }
      at = hoarding.place_of(cache.spot)
      scuff = (light.on(rgb(0.7, 0.7, 0.8), 0)).with_alpha(0.3)
      marks.push(Mark {
        from: at + vec2(-1.6, 0.7),
        to: at + vec2(1.6, 0.7),
        radius: 1.1,
        color: scuff,
      })

      marks.push(dot(at, 1.2, light.on(meat, 0.8).opaque()))
    }
  }

  marks
}
