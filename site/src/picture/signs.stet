// Signs of what the birds know, in the color of the carcass that it's about, and of who they are.
import shading { Camera2d, Rgb, Vec2, fract, rgb, srgb, vec2, white }
import ../life/coast
import ../life/raven { Raven, wake_points }
import ../life/shore { Shore }
import ../life/world { World }
import ../rules/census { RavenId, is_resident, resident_count }
import ./marks { Mark, dot, ring }

const ink: Rgb = rgb(0.01, 0.012, 0.03)

fn color_of(id: Int, shore: Shore) -> Rgb? { srgb((try shore.carcasses.get(id)).tint.hex) }

// A ring round each carcass that has meat on it, and a streak behind each bird that's bound for
// one.
pub fn under_the_birds(world: World) -> List<Mark> {
  var signs = List<Mark>()
  for _, carcass in world.habitat.shore.carcasses {
    if not carcass.has_meat() or not carcass.is_ashore() { continue }
    color = srgb(carcass.tint.hex).with_alpha(0.8)
    signs.push(
      ring(
        carcass.at,
        vec2(carcass.species.length * 0.58 + 10, carcass.species.length * 0.13 + 9),
        color,
      )
    )
  }

  for raven in world.ravens {
    if wake_color(raven, world.habitat.shore) is some(color) { add_wake(edit signs, raven, color) }
  }

  signs
}

// A bird that's only hoping leaves a black streak.
fn wake_color(raven: Raven, shore: Shore) -> Rgb? {
  match raven.errand {
    :approaching(id) | :displaying(id) => color_of(id, shore)
    :following(_, _) | :wheeling => ink
    else => none
  }
}

fn add_wake(edit signs: List<Mark>, raven: Raven, color: Rgb) {
  var from = raven.body.in_picture() - vec2(0, 3)
  for k, point in raven.wake {
    strength = 1 - F32(k) / F32(wake_points)
    to = point - vec2(0, 3)
    opacity = strength * (if color == ink { 0.4 } else { 0.85 })
    signs.push(Mark { from, to, radius: 0.35 + strength * 0.75, color: color.with_alpha(opacity) })
    from = to
  }
}

// A bead over a bird for each carcass that it knows of, the calls of the recruiters, and a crown on
// each resident. `window_width` is in the page's pixels.
pub fn over_the_birds(
  world: World,
  watched: RavenId?,
  view: Camera2d,
  window_width: F32,
) -> List<Mark> {
  // Beads grow less than the birds do as the camera zooms in, so that they don't hide them.
  bead_radius = (view.size.x / coast.width).sqrt() * 2.1

  // As the camera draws back, a crown keeps its size on the screen until it would dwarf its bird.
  // Then it shrinks too, but is never too small to make out.
  pixel = view.size.x / window_width
  crown_size = max((pixel * 5.5).clamp(4, 9), pixel * 3)
  var signs = List<Mark>()
  if watched is some(id) { add_spotlight(edit signs, world.ravens[id], world) }
  for raven in world.ravens {
    headroom = if is_resident(raven.id) { crown_size * 2.1 + bead_radius * 1.3 } else { 0 }
    add_beads(edit signs, raven, world.habitat.shore, bead_radius, headroom)
    if raven.errand is :displaying(id) and color_of(id, world.habitat.shore) is some(color) {
      spread = fract(raven.elapsed * 0.8)
      signs.push(
        ring(raven.body.in_picture(), vec2(1, 1) * (7 + spread * 30), color.with_alpha(1 - spread))
      )
    }
  }

  // These come last, so that no crowd's beads hide them.
  for raven in world.ravens[..resident_count] { add_crown(edit signs, raven, crown_size) }

  signs
}

fn overhead(raven: Raven) -> Vec2 {
  raven.body.in_picture() - vec2(0, coast.scale_at(raven.body.at.y) * 15.5)
}

// It's white, which no bead is, and edged in black to show against the snow. `size` is half of its
// width.
fn add_crown(edit signs: List<Mark>, raven: Raven, size: F32) {
  (from, to) = (overhead(raven) - vec2(size, size * 1.7), overhead(raven) + vec2(size, size * -0.2))
  for (color, radius) in [(ink, size * 0.36), (white, size * 0.04)] {
    signs.push(Mark { from, to, radius, color: color.opaque(), shape: :crown })
  }
}

// There's no need to mark a bird that's standing at the very carcass.
fn add_beads(edit signs: List<Mark>, raven: Raven, shore: Shore, radius: F32, headroom: F32) {
  var at = overhead(raven) - vec2(0, headroom)
  for id, carcass in shore.carcasses {
    if not carcass.has_meat() or not carcass.feast.knowledge.has(raven.id) { continue }
    if raven.errand == :attending(id) { continue }
    signs.push(dot(at, radius * 1.3, white.with_alpha(0.45)))
    signs.push(dot(at, radius, srgb(carcass.tint.hex).opaque()))
    at.x += radius * 2.3
  }
}

// A ring round the watched bird, and a dotted line to the one that it's following.
fn add_spotlight(edit signs: List<Mark>, raven: Raven, world: World) {
  at = raven.body.in_picture() - vec2(0, 4)
  signs.push(Mark { ..ring(at, vec2(18, 18), ink.with_alpha(0.7)), radius: 1.9 })
  signs.push(Mark { ..ring(at, vec2(18, 18), white.opaque()), radius: 1 })
  :following(leader, _) = raven.errand else return
  ahead = world.ravens[leader].body.in_picture() - vec2(0, 4)
  for k in 2..20 {
    signs.push(dot(at.mix(ahead, F32(k) / 20), 1.1, ink.with_alpha(0.8)))
  }
}

// It keeps its size as the camera zooms, and is edged in white to show against the sea.
pub fn crosshair(at: Vec2, view: Camera2d) -> List<Mark> {
  size = view.size.length() * 0.008
  var signs = List<Mark>()
  for (color, radius) in [(white, size * 0.2), (ink, size * 0.1)] {
    for arm in [vec2(size, 0), vec2(0, size)] {
      signs.push(Mark { from: at - arm, to: at + arm, radius, color: color.opaque() })
    }
  }

  signs
}
