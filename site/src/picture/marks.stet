// Small marks on the picture: dots, strokes, rings and crowns.
import shading { Quad, Rgb, Rgba, Vec2, abs, rgb, vec2 }
import ../life/hoarding
import ../life/world { World }
import ./light { Light }
import ./shapes { taper }

pub type Shape = stroke | ring | crown

// A stroke runs from `from` to `to`, and a ring or a crown fills the box between them.
pub data Mark { from: Vec2, to: Vec2, radius: F32, color: Rgba, shape: Shape = :stroke }

pub fn dot(at: Vec2, radius: F32, color: Rgba) -> Mark {
  Mark { from: at, to: at + vec2(0.01, 0), radius, color }
}

pub fn ring(at: Vec2, radii: Vec2, color: Rgba) -> Mark {
  Mark { from: at - radii, to: at + radii, radius: 0.9, color, shape: :ring }
}

pub fn Mark.quad(self, light: Light) -> Quad {
  margin = @radius + light.pixel
  if @shape is not :stroke {
    return Quad.rectangle(@from.mix(@to, 0.5), @to - @from + margin * 2, 0)
  }

  Quad.stroke(@from, @to, margin)
}

pub fn Mark.color_at(self, at: Vec2, light: Light) -> Rgba {
  distance = match @shape {
    :stroke => taper(at, @from, @to, 0, 0)
    :ring => @distance_to_ring(at)
    :crown => @distance_to_crown(at)
  }

  @color.rgb().with_alpha(@color.a * light.coverage(distance - @radius))
}

// Dividing by the slope keeps the line equally thick all round a flattened ring.
fn Mark.distance_to_ring(self, at: Vec2) -> F32 {
  radii = (@to - @from) / 2
  on_circle = (at - @from) / radii - 1
  abs(on_circle.length() - 1) * max(on_circle.length(), 0.1)
    / max((on_circle / radii).length(), 0.0001)
}

// Three points rise from a band. The two sides are alike, so this only measures to the right one.
fn Mark.distance_to_crown(self, at: Vec2) -> F32 {
  (half, height) = ((@to.x - @from.x) / 2, @to.y - @from.y)
  place = vec2(abs(at.x - @from.x - half), @to.y - at.y)
  (thick, corner) = (height * 0.19, vec2(half * 0.56, height * 0.19))
  band = taper(place, vec2(0, thick), corner, thick, thick)
  middle = taper(place, vec2(0, thick * 1.5), vec2(0, height), thick * 1.3, 0)
  side = taper(place, corner, vec2(half, height * 0.9), thick, 0)
  min(band, min(middle, side))
}

pub const meat: Rgb = rgb(0.55, 0.03, 0.03)

// Each hidden portion shows as a speck of red in a scuffed patch of snow.
pub fn caches(world: World, light: Light) -> List<Mark> {
  var marks = List<Mark>()
  for _, carcass in world.habitat.shore.carcasses {
    for cache in carcass.feast.food.caches {
      if world.ravens[cache.owner].errand == :hiding(cache.spot) { continue }
      at = hoarding.place_of(cache.spot)
      scuff = (light.on(rgb(0.7, 0.7, 0.8), 0)).with_alpha(0.3)
      marks.push(Mark {
        from: at + vec2(-1.6, 0.7),
        to: at + vec2(1.6, 0.7),
        radius: 1.1,
        color: scuff,
      })

      marks.push(dot(at, 1.2, light.on(meat, 0.8).opaque()))
    }
  }

  marks
}
