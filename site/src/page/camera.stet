// The part of the world that the window shows.
import shading { Camera2d, Vec2, mix, vec2 }
import ../life/coast
import ../life/world { opening_whale_x }
import ./shot { Area, Shot, crowd_reach }

pub const overview: Vec2 = vec2(coast.width / 2, coast.height * 0.55)
const narrowest: F32 = 260

// The view opens this many times as high as the coast, unless that would make it too wide.
const opening_height_ratio: F32 = 1.3

// A tall window opens on this much to the west of the whale: its crowd, and a little to spare.
const west_of_the_whale: F32 = crowd_reach(:whale) + 5

// No carcass lies farther down the picture than this.
const lowest_beach: F32 = lowest_waterline()

fn lowest_waterline() -> F32 {
  heights = List.filled_by(coast.width.to_int_clamped() + 1, x => coast.waterline(F32(x)))
  heights.max() else panic("the coast has no length")
}

// A strip of fewer pixels than this is too thin to show anything in.
const least_room: F32 = 48

// With fewer pixels than this beside the panel, a subject goes under it. style.css leaves room
// there.
const least_room_beside: F32 = 340

// `width` is in the world's units, and `window` is in the screen's pixels. `foot` is how many of
// those the cards and the tools cover. `crosshair` is where the keys have steered to. It's off the
// center when the view can go no farther. `aside` is how far the view has moved west or up from the
// center, to keep its subject in sight.
pub type Camera {
  pub readonly center: Vec2 = overview,
  pub readonly crosshair: Vec2? = none,
  width: F32 = coast.width,
  window: Vec2? = none,
  foot: F32 = 0,
  aside: Vec2 = Vec2.zero(),
}

pub fn Camera.new() -> Camera { Camera {} }

pub fn Camera.window_size(self) -> Vec2 { @window else vec2(coast.width, coast.height) }

pub fn Camera.view(self) -> Camera2d {
  size = @window_size() * (@width / @window_size().x)
  Camera2d { top_left: @center - size / 2 - @aside, size }
}

pub fn Camera.point_under(self, pixel: Vec2) -> Vec2 {
  @view().top_left + pixel * (@width / @window_size().x)
}

// A wide window may show some scenery past the ends of the coast, so as to keep the sky in view.
pub fn Camera.widest(self) -> F32 {
  aspect = @window_size().x / @window_size().y
  (aspect * coast.height * 0.94).clamp(coast.width, coast.width + coast.margin * 2)
}

// The page calls this on every frame, with the window's size and how much its foot covers.
pub fn Camera.fit(edit self, window: Vec2, foot: F32) {
  if @window is none { @open(window, foot) } else { @resize(window, foot) }
}

// The view opens with the whole beach above the cards.
fn Camera.open(edit self, window: Vec2, foot: F32) {
  @take_measurements(window, foot)
  @width = window.x / window.y * coast.height * opening_height_ratio
  @keep_in_bounds()
  @clear_the_beach()
  if window.y > window.x { @show_the_whale() }
}

// A view that's as wide as it can be stays so, and a beach that's above the cards stays there.
fn Camera.resize(edit self, window: Vec2, foot: F32) {
  was_widest = @width == @widest()
  was_beach_clear = @center.y >= @center_to_clear(lowest_beach, @width)
  @take_measurements(window, foot)
  if was_widest { @width = @widest() }
  @keep_in_bounds()
  if was_beach_clear { @clear_the_beach() }
}

fn Camera.take_measurements(edit self, window: Vec2, foot: F32) {
  // The view doesn't bob up and down as the cards come and go.
  @foot = if @window == window { max(@foot, foot) } else { foot }
  if window.y - @foot < least_room { @foot = 0 }
  @window = window
}

fn Camera.clear_the_beach(edit self) {
  @center.y = max(@center.y, @center_to_clear(lowest_beach, @width))
}

// How far down the center of a view this wide has to be, for `y` to be above the cards.
fn Camera.center_to_clear(self, y: F32, width: F32) -> F32 {
  y - (@window_size().y / 2 - @foot) * (width / @window_size().x)
}

// A tall window starts with only a part of the coast, since the whole would be too small to watch.
// It moves no farther from the roost than it has to.
fn Camera.show_the_whale(edit self) {
  @center.x = min(@center.x, opening_whale_x + max(@width / 2 - west_of_the_whale, 0))
  @keep_in_bounds()
}

// Drags the picture by `shift` pixels, and zooms so that what's under `pixel` stays under it.
pub fn Camera.move(edit self, pixel: Vec2, shift: Vec2, zoom: F32) {
  held = @point_under(pixel - shift)
  @width = (@width / zoom).clamp(narrowest, @widest())
  @center += held - @point_under(pixel)
  @crosshair = none
  @keep_in_bounds()
}

// Where the keyboard uses its tool.
pub fn Camera.aim(self) -> Vec2 { @crosshair else @center }

// Drags the picture by `shift` pixels under the crosshair, and zooms about that.
pub fn Camera.steer(edit self, shift: Vec2, zoom: F32) {
  wanted = @aim() - shift * (@width / @window_size().x)
  aim = wanted.max(Vec2.zero()).min(vec2(coast.width, coast.height))
  (@center, @crosshair, @width) = (aim, aim, @width / zoom)
  @keep_in_bounds()
}

// Eases toward a view of this place that's `width` across.
pub fn Camera.glide_to(edit self, place: Vec2, width: F32, seconds: F32) {
  ease = share_glided(seconds)
  @width = mix(@width, width, ease)
  @center = @center.mix(place, ease)
  @crosshair = none
  @keep_in_bounds()
}

// How much of the way that's left a glide covers in this time.
fn share_glided(seconds: F32) -> F32 { min(seconds * 3.5, 1) }

pub fn Camera.glide_to_whole_coast(edit self, seconds: F32) {
  y = max(overview.y, @center_to_clear(lowest_beach, @widest()))
  @glide_to(vec2(overview.x, y), @widest(), seconds)
}

// Eases toward a shot, clear of the cards and of any panel in the window's top left. `corner` is
// the panel's opposite one, in pixels. `was` is where the subject was on the last frame.
pub fn Camera.follow(edit self, shot: Shot, was: Area, corner: Vec2?, seconds: F32) {
  room = @room_for(shot, corner)
  goal = @settled_on(shot, room)

  // On each frame, the subject has to come in by as much as the glide would bring it.
  allowed = @overhang(was, room) * (1 - share_glided(seconds))
  @glide_to(goal.center, goal.width, seconds)
  @ease_aside(goal.aside, seconds)
  @push_along(shot.area, room, allowed)
}

// The glide lags behind a bird. So the view is also pushed along, as far as it takes for the bird
// to keep coming into the room, and never to leave it. It may stick out by anything from nothing to
// `allowed`, which is negative to the west and up.
fn Camera.push_along(edit self, area: Area, room: Area, allowed: Vec2) {
  (least, most) = (allowed.min(Vec2.zero()), allowed.max(Vec2.zero()))
  overhang = @overhang(area, room)
  excess = overhang - overhang.max(least).min(most)
  @aside -= excess
  @keep_in_bounds()
}

// The part of the window to show a shot in, in pixels. It doesn't depend on where a bird has flown,
// or the bird could pass behind the panel on its way from one part to another.
fn Camera.room_for(self, shot: Shot, corner: Vec2?) -> Area {
  whole = Area { from: Vec2.zero(), to: @window_size() - vec2(0, @foot) }
  edges = corner else return whole
  beside = Area { ..whole, from: vec2(edges.x, 0) }
  under = Area { ..whole, from: vec2(0, edges.y) }
  headroom = (shot.place.y - shot.area.from.y) * @window_size().x / shot.width
  is_panel_short = edges.y + headroom <= @window_size().y / 2
  is_narrow = beside.size().x < least_room_beside
  if (is_panel_short or is_narrow) and under.size().y >= least_room { return under }
  if beside.size().x >= least_room { beside } else { whole }
}

// The camera as it is once it has drawn back and moved, no more than it must, to fit the shot in.
fn Camera.settled_on(self, shot: Shot, room: Area) -> Camera {
  needed = shot.area.size() / room.size() * @window_size().x
  width = max(shot.width, max(needed.x, needed.y))
  y = max(shot.place.y, @center_to_clear(shot.area.to.y, width))
  var settled = Camera { ..self, center: vec2(shot.place.x, y), width, aside: Vec2.zero() }
  settled.keep_in_bounds()
  settled.aside -= settled.overhang(shot.area, room)
  settled
}

// How far an area of the world sticks out of the room, to the east and down.
fn Camera.overhang(self, area: Area, room: Area) -> Vec2 {
  (area.to - @point_under(room.to)).max(Vec2.zero())
    + (area.from - @point_under(room.from)).min(Vec2.zero())
}

pub fn Camera.ease_aside(edit self, wanted: Vec2, seconds: F32) {
  @aside = @aside.mix(wanted, min(seconds * 7, 1))
  @keep_in_bounds()
}

// If the view is wider or taller than the world, the world stays in the middle of it. But the view
// can always go far enough out to sea to bring the beach above the cards.
fn Camera.keep_in_bounds(edit self) {
  @width = @width.clamp(narrowest, @widest())
  half = @view().size / 2
  margin = half.min(vec2(coast.width, coast.height) / 2)
  lowest = max(coast.height - margin.y, @center_to_clear(lowest_beach, @width))
  @center = @center.max(margin).min(vec2(coast.width - margin.x, lowest))
  @aside.x = min(@aside.x, @center.x - half.x + coast.margin)
  @aside.x = max(@aside.x, @center.x + half.x - coast.width - coast.margin)
}
