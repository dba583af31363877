// The roost's bare trees, the spruce woods, and their long shadows.
import shading { Quad, Rgba, Vec2, abs, fract, mix, random, rgb, saturate, sin, smoothstep, vec2 }
import ../life/coast { horizon }
import ../life/roost { Limb }
import ./land { snow }
import ./light { Light }
import ./shapes { noise, taper }

pub data Spruce { root: Vec2, height: F32 }

pub const spruces: List<Spruce> = plant_spruces()

// They grow in a belt under the mountains and in a few groves, and leave the middle open so that
// the birds show against the snow.
fn plant_spruces() -> List<Spruce> {
  var planted = List<Spruce>()
  for k in 0..7000 {
    root = vec2(
      mix(-coast.margin, coast.width + coast.margin, random(k * 3)),
      horizon + 8 + random(k * 3 + 1).powi(2) * 300,
    )
    grove = noise(root * vec2(0.007, 0.02) + vec2(3, 8))
    shelter = smoothstep(horizon + 50, horizon, root.y) * 0.2
      + smoothstep(380, 800, abs(root.x - coast.width / 2)) * 0.33
    is_clear = ((root - coast.roost) / vec2(290, 125)).length() > 1
      and abs(root.x - land.river_middle(root.y)) > 14 + (root.y - horizon) * 0.2
    if is_clear
        and root.y < coast.cliff_top(root.x) - 20
        and grove + shelter - random(k + 90_000) * 0.22 > 0.8 {
      size = mix(9, 40, (root.y - horizon) / 300) * (0.7 + random(k * 3 + 2) * 0.6)
      planted.push(Spruce { root, height: size })
    }
  }

  planted.sorted_by(spruce => spruce.root.y)
}

// `up` is where the top of a thing that's 1.0 tall is drawn, so this serves for its shadow too.
pub fn Spruce.quad(self, up: Vec2) -> Quad {
  half = up * (@height / 2)
  Quad { center: @root + half, across: vec2(@height * 0.3, 0), down: half * -1 }
}

// The distance to its outline, and how far the point is down its own tier of boughs.
fn Spruce.shape(self, uv: Vec2) -> (F32, F32) {
  across = abs(uv.x * 2 - 1)
  tier = fract(uv.y * 6 - across * 0.7 + sin(uv.x * 19 + @root.x) * 0.09 + @root.y)
  boughs = max(across - uv.y * (0.62 + tier * 0.4), (uv.y - 0.9) * 3)
  (min(boughs, across - 0.07 * uv.y) * @height * 0.3, tier)
}

pub fn Spruce.color_at(self, uv: Vec2, light: Light) -> Rgba {
  (distance, tier) = @shape(uv)
  sunward = saturate(0.4 - (uv.x * 2 - 1) * light.shadow.x)
  laden = smoothstep(0.42, 0.25, tier) * smoothstep(0.92, 0.85, uv.y)
  color = light.on(rgb(0.03, 0.085, 0.085).mix(snow * 0.8, laden * 0.75), sunward)
  light.through_air(color, @root.y + 45).with_alpha(light.coverage(distance))
}

pub fn Spruce.shadow_at(self, uv: Vec2, light: Light) -> Rgba {
  shade(smoothstep(0.9, -0.9, @shape(uv).0), @root.y, light)
}

// Shadows are painted in the color of shaded snow, so two that cross are no darker than one.
fn shade(coverage: F32, y: F32, light: Light) -> Rgba {
  light.through_air(light.on(snow, 0), y).with_alpha(coverage * 0.6)
}

fn limb_radius(order: Int) -> F32 { F32(0.66).pow(F32(order)) * 3.4 }

fn ends_of(limb: Limb, up: Vec2) -> (Vec2, Vec2) {
  (
    limb.root + vec2(limb.from.x, 0) - up * limb.from.y,
    limb.root + vec2(limb.to.x, 0) - up * limb.to.y,
  )
}

pub fn limb_quad(limb: Limb, up: Vec2) -> Quad {
  (from, to) = ends_of(limb, up)
  Quad.stroke(from, to, limb_radius(limb.order) + 2)
}

fn distance_to_limb(limb: Limb, at: Vec2, up: Vec2) -> F32 {
  (from, to) = ends_of(limb, up)
  taper(at, from, to, limb_radius(limb.order), limb_radius(limb.order) * 0.66)
}

pub const upright: Vec2 = vec2(0, -1)

// The bark is weathered pale, so that the birds show against it, and snow lies along its top.
pub fn limb_color(limb: Limb, at: Vec2, light: Light) -> Rgba {
  bark = rgb(0.2, 0.15, 0.13) * (0.6 + noise(at * vec2(1.2, 0.25)) * 0.7)
  capped = smoothstep(-0.2, 0.5, distance_to_limb(limb, at - vec2(0, 0.7), upright))
  light.on(bark.mix(snow * 0.7, capped * 0.45), 0.4)
    .with_alpha(light.coverage(distance_to_limb(limb, at, upright)))
}

pub fn limb_shadow(limb: Limb, at: Vec2, light: Light) -> Rgba {
  shade(smoothstep(1, -0.6, distance_to_limb(limb, at, light.shadow)), at.y, light)
}
