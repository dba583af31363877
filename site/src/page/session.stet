// The state of the page, and all that the viewer can do to it.
import browser
import graphics
import shading { Vec2, vec2 }
import extra/gestures { Motion }
import widgets/toasts
import ../life/carcass { Species }
import ../life/day { Day }
import ../life/fog { Stroke }
import ../life/story { Note, Story }
import ../life/world { World }
import ../picture/birds
import ../picture/scene
import ../rules/census { RavenId }
import ../rules/feast { Urge }
import ./account { Summary }
import ./camera { Camera }
import ./ledger { Entry }
import ./portrait { Portrait }
import ./shot { Shot }

pub type Tool = strand(Species) | brush(Stroke) | watch

// What the camera is keeping in view, until the viewer moves it.
pub type Subject = whole_coast | carcass(Int) | raven(RavenId)

// What's open beside the coast.
pub type Reading = list(List<Summary>) | story(Story)

pub table Pace | rate: F32 {
  paused       | 0
  steady       | 1
  hurried      | 4
}

pub var tool = Tool.strand(:seal)
pub var pace = Pace.steady

// The world keeps nothing on the GPU, so it goes on if that's lost.
var world = World.at_opening()
var camera = Camera.new()
var pointers = gestures.Pointers.new()
var has_second_finger_landed = false
var subject: Subject? = none
var watched: RavenId? = none

// The text is brought up to date a few times a second, which is as fast as anyone can read it.
pub var entries = ledger.entries(@world.habitat.shore)
pub var notes = List<Note>()
pub var portrait: Portrait? = none
pub var now = Day {}
pub var reading: Reading? = none
var seconds_to_next_report: F32 = 0

pub fn choose(chosen: Tool) { @tool = chosen }

pub fn toggle_pace(chosen: Pace) {
  @pace = if @pace == chosen { :steady } else { chosen }
}

// `panel` is the box that has the watched bird's panel.
pub fn advance(seconds: F32, panel: HTMLElement?) {
  earlier = shot_of_subject()
  @world.advance(seconds * @pace.rate)
  follow_subject(earlier, panel, seconds)
  @seconds_to_next_report -= seconds
  if @seconds_to_next_report <= 0 { report() }
}

fn report() {
  @now = @world.habitat.day
  @entries = ledger.entries(@world.habitat.shore)
  @notes = @world.journal.notes
  @portrait = @watched.map(id => Portrait.of(@world.ravens[id], @world.habitat.shore))
  if @reading is some(:list(_)) { list_stories() }

  // A story that the journal has let go is over, so the reader keeps the last copy of it.
  if @reading is some(:story(open)) and @world.journal.stories.get(open.id) is some(story) {
    @reading = :story(story)
  }

  @seconds_to_next_report = 0.2
}

pub fn list_stories() { @reading = :list(account.summaries(@world.journal)) }

pub fn read_story(id: Int) {
  story = @world.journal.stories.get(id) else return
  @reading = :story(story)
  report()
}

pub fn stop_reading() { @reading = none }

// Going to look at the same carcass again goes back to the whole coast.
pub fn look_at_carcass(id: Int) {
  @subject = if @subject == :carcass(id) { :whole_coast } else { :carcass(id) }
}

pub fn show_whole_coast() { @subject = :whole_coast }

fn shot_of_subject() -> Shot? {
  match try @subject {
    :whole_coast => none
    :carcass(id) => Shot.of_carcass(try @world.habitat.shore.carcasses.get(id))
    :raven(id) => Shot.of_raven(@world.ravens[id])
  }
}

fn follow_subject(earlier: Shot?, panel: HTMLElement?, seconds: F32) {
  if earlier is some(was) and shot_of_subject() is some(now) {
    @camera.follow(now, was.area, corner_of(panel), seconds)
  } else {
    if @subject == :whole_coast { @camera.glide_to_whole_coast(seconds) }
    @camera.ease_aside(Vec2.zero(), seconds)
  }
}

fn corner_of(panel: HTMLElement?) -> Vec2? {
  if @watched is none { return none }
  box = (try panel).get_bounding_client_rect()
  pixels(box.right, box.bottom)
}

// `foot` is the box that has the cards and the tools.
pub fn measure(canvas: HTMLCanvasElement, foot: HTMLElement?) {
  size = vec2(F32(max(canvas.client_width, 1)), F32(max(canvas.client_height, 1)))
  top = foot.map(element => F32(element.get_bounding_client_rect().top)) else size.y
  @camera.fit(size, size.y - top)
}

pub fn draw(canvas: HTMLCanvasElement) {
  graphics.resize_to_display(canvas, most_pixels: 3_000_000)
  scene.draw(canvas, @camera.view(), @world, @watched, @camera.crosshair)
}

// The mouse's other buttons are the browser's.
pub fn press(event: PointerEvent) {
  if event.button == 0 { @pointers.press(event) }
}

// This hears a press anywhere on the page, since a pinch's other finger may land on a card.
pub fn count_fingers(event: PointerEvent) {
  is_first = browser.event_of(event.handle)?.as<browser.PointerEvent>()?.is_primary == true
  @has_second_finger_landed = not is_first or @pointers.count() > 1
}

// No tool acts from when a second finger lands until all have lifted.
fn is_pinching() -> Bool { @has_second_finger_landed and @pointers.count() > 0 }

pub fn drag(event: PointerEvent) {
  motion = @pointers.move(event) else return

  // With a brush in hand, it takes two fingers to move the camera.
  if @tool is :brush(stroke) and not is_pinching() {
    from = @camera.point_under(pixels(motion.x - motion.dx, motion.y - motion.dy))
    @world.brush_fog(stroke, from, @camera.point_under(pixels(motion.x, motion.y)))
  } else {
    move_camera(motion)
  }
}

pub fn lift(event: PointerEvent) {
  was_pinching = is_pinching()
  if @pointers.lift(event) and not was_pinching {
    use_tool(@camera.point_under(pixels(event.x, event.y)))
  }
}

// A key moves the crosshair half as far as it would a picture, so that dabs of fog join up.
pub fn steer(event: KeyEvent) {
  window = @camera.window_size()

  // No control here has a use for these keys, so they work wherever the focus is.
  key = KeyEvent { ..event, target_is_self: true }
  motion = gestures.key(key, F64(window.x), F64(window.y)) else return
  event.prevent_default()
  @subject = none
  @camera.steer(pixels(motion.dx, motion.dy) / 2, F32(motion.scale))
}

pub fn use_tool_by_key() {
  if not is_pinching() { use_tool(@camera.aim()) }
}

fn use_tool(at: Vec2) {
  match @tool {
    :strand(species) => strand(species, at.x)
    :brush(stroke) => @world.brush_fog(stroke, at, at)
    :watch => watch_nearest(at)
  }
}

fn strand(species: Species, x: F32) {
  if not @world.strand(species, x) {
    toasts.show("The shore is full. Let the ravens clear it first.")
  }
}

fn watch_nearest(at: Vec2) {
  if birds.nearest(@world.ravens, at) is some(raven) { watch(raven) }
}

pub fn watch(raven: RavenId) {
  (@watched, @subject) = (raven, :raven(raven))
  report()
}

pub fn sway(raven: RavenId, carcass: Int, pressed: Urge) {
  @world.sway(raven, carcass, pressed)
  report()
}

pub fn stop_watching() { (@watched, @portrait, @subject) = (none, none, :whole_coast) }

pub fn cancel(event: PointerEvent) { @pointers.cancel(event) }

pub fn move_camera(motion: Motion) {
  @subject = none
  @camera.move(pixels(motion.x, motion.y), pixels(motion.dx, motion.dy), F32(motion.scale))
}

fn pixels(x: F64, y: F64) -> Vec2 { vec2(F32(x), F32(y)) }
