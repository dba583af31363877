// The part of the world that the window shows.
import shading { Camera2d, Vec2, mix, vec2 }
import ../life/coast
import ../life/world { opening_whale_x }

pub const overview: Vec2 = vec2(coast.width / 2, coast.height * 0.55)
const narrowest: F32 = 260

// How far a whale's crowd spreads from its middle.
const crowd_reach: Vec2 = vec2(200, 36)

// On a phone, the cards and the tools cover up to this many pixels at the foot of the window.
const foot_pixels: F32 = 230

// How far a bird is kept from the watched bird's panel. That's its ring, and how far the camera
// lags.
const elbow_room: Vec2 = vec2(50, 50)

// `width` is in the world's units, and `window` is in the screen's pixels. `crosshair` is where the
// keys have steered to. It's off the center when the view can go no farther. `lift` is how much
// farther out to sea the view may go, so that a small phone's controls don't cover the beach.
// `aside` is how far the view has moved west or up, to bring its subject out from behind the panel.
pub type Camera {
  pub readonly center: Vec2 = overview,
  pub readonly crosshair: Vec2? = none,
  width: F32 = coast.width,
  window: Vec2? = none,
  lift: F32 = 0,
  aside: Vec2 = Vec2.zero(),
}

pub fn Camera.new() -> Camera { Camera {} }

pub fn Camera.window_size(self) -> Vec2 { @window else vec2(coast.width, coast.height) }

pub fn Camera.view(self) -> Camera2d {
  size = @window_size() * (@width / @window_size().x)
  Camera2d { top_left: @center - size / 2 - @aside, size }
}

pub fn Camera.point_under(self, pixel: Vec2) -> Vec2 {
  @view().top_left + pixel * (@width / @window_size().x)
}

// A wide window may show some scenery past the ends of the coast, so as to keep the sky in view.
pub fn Camera.widest(self) -> F32 {
  aspect = @window_size().x / @window_size().y
  (aspect * coast.height * 0.94).clamp(coast.width, coast.width + coast.margin * 2)
}

pub fn Camera.resize(edit self, window: Vec2) {
  (is_first, was_widest) = (@window is none, @width == @widest())
  @window = window
  if was_widest { @width = @widest() }
  if is_first { @width = window.x / window.y * coast.height * 1.3 }
  @keep_in_bounds()
  if is_first and window.y > window.x { @show_the_whale() }
}

// A tall window starts with only a part of the coast, since the whole would be too small to watch.
// It moves no farther from the roost than it has to.
fn Camera.show_the_whale(edit self) {
  whale = coast.tideline(opening_whale_x)
  covered_from = @point_under(@window_size() - vec2(0, foot_pixels)).y
  spare_sky = max(-@view().top_left.y, 0)
  @lift = (whale.y + crowd_reach.y - covered_from).clamp(0, spare_sky)
  @center = vec2(min(@center.x, whale.x + max(@width / 2 - crowd_reach.x, 0)), @center.y + @lift)
  @keep_in_bounds()
}

// Drags the picture by `shift` pixels, and zooms so that what's under `pixel` stays under it.
pub fn Camera.move(edit self, pixel: Vec2, shift: Vec2, zoom: F32) {
  held = @point_under(pixel - shift)
  @width = (@width / zoom).clamp(narrowest, @widest())
  @center += held - @point_under(pixel)
  @crosshair = none
  @keep_in_bounds()
}

// Where the keyboard uses its tool.
pub fn Camera.aim(self) -> Vec2 { @crosshair else @center }

// Drags the picture by `shift` pixels under the crosshair, and zooms about that.
pub fn Camera.steer(edit self, shift: Vec2, zoom: F32) {
  wanted = @aim() - shift * (@width / @window_size().x)
  aim = wanted.max(Vec2.zero()).min(vec2(coast.width, coast.height))
  (@center, @crosshair, @width) = (aim, aim, @width / zoom)
  @keep_in_bounds()
}

// Eases toward a view of this place that's `width` across.
pub fn Camera.glide_to(edit self, place: Vec2, width: F32, seconds: F32) {
  ease = min(seconds * 3.5, 1)
  @width = mix(@width, width, ease)
  @center = @center.mix(place, ease)
  @crosshair = none
  @keep_in_bounds()
}

// Eases the view aside, until this place is clear of a panel in the window's top left. `corner` is
// the panel's opposite one, in pixels.
pub fn Camera.keep_clear(edit self, place: Vec2, corner: Vec2, seconds: F32) {
  depth = (@point_under(corner) + @aside + elbow_room - place).max(Vec2.zero())
  window = @window_size()
  has_room_beside = window.x > window.y or window.x > corner.x * 2
  wanted = if not has_room_beside {
    vec2(0, depth.y)
  } else if depth.y > 0 {
    vec2(depth.x, 0)
  } else {
    Vec2.zero()
  }

  @ease_aside(wanted, seconds)
}

pub fn Camera.ease_aside(edit self, wanted: Vec2, seconds: F32) {
  @aside = @aside.mix(wanted, min(seconds * 7, 1))
  @keep_in_bounds()
}

// If the view is wider or taller than the world, the world stays in the middle of it.
fn Camera.keep_in_bounds(edit self) {
  @width = @width.clamp(narrowest, @widest())
  half = @view().size / 2
  margin = half.min(vec2(coast.width, coast.height) / 2)
  @center = @center.max(margin).min(vec2(coast.width, coast.height + @lift) - margin)
  @aside.x = min(@aside.x, @center.x - half.x + coast.margin)
}
