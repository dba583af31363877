// A carcass as it floats in, is eaten down to its bones, and is covered by snow.
import shading { Quad, Rgb, Rgba, Vec2, abs, rgb, saturate, sin, smoothstep, transparent, vec2 }
import ../life/carcass { Carcass }
import ../life/coast
import ./anatomy { Anatomy }
import ./land { snow }
import ./light { Light }
import ./shapes { noise, rough }

const ivory: Rgb = rgb(0.78, 0.68, 0.52)

// `size` is half of its length, and `taken` is the share of its meat that has gone.
pub data Remains {
  anatomy: Anatomy,
  at: Vec2,
  size: F32,
  facing: F32,
  taken: F32,
  afloat: F32,
  opacity: F32,
}

pub fn Remains.of(carcass: Carcass) -> Remains {
  (food, at) = (carcass.feast.food, carcass.drifting_at())
  afloat = smoothstep(-15, 15, at.y - coast.waterline(at.x))
  Remains {
    anatomy: Anatomy.of(carcass.species),
    at: at + vec2(0, sin(carcass.age * 4) * afloat * 2),
    size: carcass.species.length / 2,
    facing: if carcass.id % 2 == 0 { -1 } else { 1 },
    taken: 1 - F32(food.remaining) / F32(food.whole),
    afloat,
    opacity: smoothstep(0, 0.5, carcass.age) * smoothstep(1, 0.4, carcass.burial),
  }
}

pub fn Remains.quad(self) -> Quad { Quad.rectangle(@at, vec2(2.9, 1.7) * @size, 0) }

// The layers are premultiplied, and are laid down from the ground up.
pub fn Remains.color_at(self, place: Vec2, light: Light) -> Rgba {
  from_middle = (place - @at) / @size
  at = vec2(from_middle.x * @facing, from_middle.y + @anatomy.chest * 0.45)
  submerged = @afloat * smoothstep(-0.02, 0.06, at.y + sin(place.x * 0.2 + light.time * 4) * 0.015)
  over(@ground(from_middle, light), @animal(at, light) * (1 - submerged * 0.85)) * @opacity
}

fn over(below: Rgba, above: Rgba) -> Rgba { above + below * (1 - above.a) }

// Ashore it has a shadow and a spreading stain, and afloat a ring of foam.
fn Remains.ground(self, at: Vec2, light: Light) -> Rgba {
  blotches = rough(at * vec2(6, 12))
  outward = (at / vec2(1.15, @anatomy.chest * 1.9)).length()
  stain = smoothstep(0.35, -0.25, outward + blotches * 0.7 - 0.55 - @taken.sqrt() * 0.45)
    * saturate(@taken * 12)
  shadow = smoothstep(
    0.07,
    -0.07,
    @anatomy.distance_to_trunk(vec2((at.x - light.shadow.x * 0.1) * @facing, at.y * 1.3 - 0.1)),
  )
  foam = smoothstep(0.5, 0.62, blotches - abs(outward - 0.8) * 0.9 + 0.15)
  ashore = over(
    light.on(rgb(0.45, 0.05, 0.05), 0.5).opaque() * (stain * 0.7),
    (light.on(snow, 0) * 0.45).opaque() * (shadow * (1 - @taken) * 0.7),
  )
  ashore.mix(light.on(snow, 0.6).opaque() * (foam * 0.8), @afloat)
}

// The birds open the flank and work outward, taking first the skin and then the meat under it.
fn Remains.animal(self, at: Vec2, light: Light) -> Rgba {
  from_wound = ((at - vec2(0.15, 0)) * vec2(0.7, 0.9)).length() + rough(at * 7) * 0.26 - 0.06
  skin_edge = @taken.pow(0.7) * 1.15 - from_wound
  (trunk, flipper) = (@anatomy.distance_to_trunk(at), @anatomy.distance_to_flipper(at))
  roundness = saturate(0.75 - at.y / @anatomy.chest * 0.45) + smoothstep(0, -0.08, trunk) * 0.2
  meat = rgb(0.2, 0.012, 0.016).mix(rgb(0.6, 0.08, 0.07), noise(at * vec2(16, 40)))
  skin =
    (@anatomy.skin(at) * roundness).mix(rgb(0.85, 0.55, 0.48), smoothstep(-0.03, -0.015, skin_edge))
  bones = @anatomy.distance_to_bones(at)

  var color = transparent
  color = @paint(color, @anatomy.back, max(@anatomy.distance_to_fins(at), skin_edge), light)
  color = @paint(color, meat * roundness, @distance_to_meat(at, trunk), light)
  color = @paint(color, ivory * 0.2, max(bones - 0.008, 0.12 - skin_edge), light)
  color = @paint(color, ivory, max(bones, 0.12 - skin_edge), light)
  color = @paint(color, skin, max(trunk, skin_edge), light)
  color =
    @paint(color, @anatomy.back.mix(@anatomy.belly, 0.12), max(flipper, skin_edge - 0.2), light)
  @paint(color, ivory, @anatomy.distance_to_tusks(at), light)
}

// The meat shrinks in rags toward the middle of the ribs, and some shows until the last portion
// goes.
fn Remains.distance_to_meat(self, at: Vec2, trunk: F32) -> F32 {
  if @taken >= 1 { return 1 }
  stripped = smoothstep(0.25, 1.1, @taken)
  trunk + 0.015 + stripped * @anatomy.chest * (0.35 + noise(at * 9) * 0.9)
}

fn Remains.paint(self, below: Rgba, color: Rgb, distance: F32, light: Light) -> Rgba {
  over(below, light.on(color, 0.8).opaque() * light.coverage(distance * @size))
}
