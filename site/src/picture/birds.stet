// The ravens' silhouettes, on the wing and on foot.
import shading { Quad, Rgb, Rgba, Vec2, cos, mix, rgb, sin, smoothstep, vec2, white }
import ../life/body { Body }
import ../life/coast
import ../life/raven { Raven }
import ../rules/census { RavenId, is_resident }
import ./light { Light }
import ./marks
import ./shapes { taper }

const rim: F32 = 0.9

// `size` is half of its wingspan. A bird on foot is drawn a little larger, or it would be a speck.
pub data Bird { body: Body, size: F32, has_meat: Bool, is_resident: Bool }

pub fn Bird.of(raven: Raven) -> Bird {
  size = coast.scale_at(raven.body.at.y)
    * (if is_resident(raven.id) { 15 } else { 11.5 + raven.quirk(:size) * 1.5 })
  Bird {
    body: raven.body,
    size: if raven.body.is_flying { size } else { size * 1.2 },
    has_meat: raven.errand is :hiding(_),
    is_resident: is_resident(raven.id),
  }
}

fn Bird.middle(self) -> Vec2 { @body.in_picture() - vec2(0, @size * 0.36) }

// The bird that the viewer means, by pointing at this place in the picture.
pub fn nearest(ravens: [Raven], at: Vec2) -> RavenId? {
  ravens.min_by(raven => (Bird.of(raven).middle() - at).length())?.id
}

pub fn Bird.quad(self) -> Quad { Quad.square(@middle(), @size * 1.15 + rim) }

pub fn Bird.color_at(self, at: Vec2, light: Light) -> Rgba {
  local = (at - @middle()) / @size
  distance = @distance_to(local)

  // A step toward the sky that leads out of the bird means that this is its glossy back.
  gloss = smoothstep(-0.07, 0.03, @distance_to(local - vec2(0, 0.07)))
  feathers = rgb(0.004, 0.004, 0.007) + light.on(rgb(0.025, 0.03, 0.06), 1) * gloss
  to_meat: F32 = if @has_meat and @body.is_flying {
    (local - @joint(0.72, 0, 0)).length() - 0.14
  } else {
    1
  }

  color = feathers.mix(light.on(marks.meat, 1), light.coverage(to_meat * @size))
  to_edge = min(distance, to_meat) * @size
  if not @is_resident { return color.with_alpha(light.coverage(to_edge)) }

  // A white rim shows which bird of a crowd the crown belongs to.
  color.mix(white, 1 - light.coverage(to_edge - rim * 0.3))
    .with_alpha(light.coverage(to_edge - rim))
}

fn Bird.shadow_middle(self, light: Light) -> Vec2 {
  @body.at + light.shadow * (@body.height * 0.6 + @size * 0.2)
}

pub fn Bird.shadow_quad(self, light: Light) -> Quad {
  Quad.rectangle(@shadow_middle(light), vec2(2.4, 1.5) * @size, 0)
}

// A color to multiply the ground by.
pub fn Bird.shadow_at(self, at: Vec2, light: Light) -> Rgb {
  local = (at - @shadow_middle(light)) / @size * vec2(1, if @body.is_flying { 1.6 } else { -2.6 })
  strength = smoothstep(0.14, -0.08, @distance_to(local)) * smoothstep(70, 0, @body.height)
  white.mix(light.ambient / (light.ambient + light.direct + 0.1), strength * 0.8)
}

fn Bird.distance_to(self, local: Vec2) -> F32 {
  if @body.is_flying { @in_flight(local) } else { @on_foot(local * vec2(@body.facing, 1)) }
}

// Where a point of the flying bird is drawn. It's seen from above at a slant, like the ground.
fn Bird.joint(self, forward: F32, side: F32, up: F32) -> Vec2 {
  heading = (@body.velocity + vec2(@body.facing, 0)).normalize_or_zero()
  (heading * forward + heading.perpendicular() * side) * vec2(1, 0.72) - vec2(0, up)
}

// A raven is told from a crow by its heavy beak, its wedge of a tail and its long fingered wings.
fn Bird.in_flight(self, at: Vec2) -> F32 {
  (head, chest, fan) = (@joint(0.4, 0, 0), @joint(0.08, 0, 0), @joint(-0.56, 0, 0))
  trunk = min(taper(at, @joint(0.68, 0, 0), head, 0.015, 0.09), taper(at, head, chest, 0.09, 0.14))
  tail = min(
    taper(at, @joint(-0.15, 0, 0), fan, 0.07, 0.14),
    taper(at, fan, @joint(-0.78, 0, 0), 0.14, 0.02),
  )
  min(min(trunk, tail), min(@wing(at, 1), @wing(at, -1)))
}

// The hand lags behind the arm, which makes the stroke look supple.
fn Bird.wing(self, at: Vec2, side: F32) -> F32 {
  arm_lift = 0.15 + sin(@body.wingbeat) * 0.7 * @body.effort
  hand_lift = sin(@body.wingbeat - 0.8) * 0.95 * @body.effort
  wrist = @joint(0.1, side * cos(arm_lift) * 0.5, sin(arm_lift) * 0.5)
  var distance = taper(at, @joint(0.02, 0, 0), wrist, 0.16, 0.16)
  for k in 0..4 {
    reach = 0.5 - (F32(k) - 1).abs() * 0.05
    tip = wrist
      + @joint(0.07 - F32(k) * 0.125, side * cos(hand_lift) * reach, sin(hand_lift) * reach)
    distance = min(distance, taper(at, wrist, tip, 0.13, 0.018))
  }

  distance
}

// It's seen from the side, facing right.
fn Bird.on_foot(self, at: Vec2) -> F32 {
  stoop = @body.stoop
  chest = vec2(0.1, mix(-0.08, 0.04, stoop))
  rump = vec2(-0.2, mix(0.07, -0.02, stoop))
  head = vec2(0.22, -0.36).mix(vec2(0.38, 0.1), stoop)
  beak = head + vec2(0.29, 0.04).mix(vec2(0.15, 0.24), stoop)
  trunk = min(taper(at, chest, rump, 0.18, 0.12), taper(at, chest, head, 0.15, 0.1))
  ends = min(
    taper(at, head, beak, 0.075, 0.015),
    taper(at, rump, rump + (rump - chest) * 1.3, 0.1, 0.035),
  )
  legs = taper(vec2(at.x.abs(), at.y), vec2(0.02, 0.1), vec2(0.06, 0.36), 0.025, 0.018)
  min(min(trunk, ends), legs)
}
