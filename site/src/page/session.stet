// The state of the page, and all that the viewer can do to it.
import browser
import shading { Vec2 }
import extra/gestures
import widgets/toasts
import ../life/carcass { Species }
import ../life/day { Day }
import ../life/fog { Stroke }
import ../life/story { Note, Story }
import ../life/world { World }
import ../picture/birds
import ../rules/census { RavenId }
import ../rules/feast { Urge }
import ./account { Summary }
import ./layout { pixels }
import ./ledger { Entry }
import ./portrait { Portrait }
import ./viewpoint

pub type Tool = strand(Species) | brush(Stroke) | watch

// What's open beside the coast.
pub type Reading = list(List<Summary>) | story(Story)

pub table Pace | rate: F32 {
  paused       | 0
  steady       | 1
  hurried      | 4
}

pub var tool = Tool.strand(:seal)
pub var pace = Pace.steady

// The world keeps nothing on the GPU, so it goes on if that's lost.
pub var world = World.at_opening()
var pointers = gestures.Pointers.new()
var has_second_finger_landed = false
pub var watched: RavenId? = none

// The text is brought up to date a few times a second, which is as fast as anyone can read it.
pub var entries = ledger.entries(@world.habitat.shore)
pub var notes = List<Note>()
pub var portrait: Portrait? = none
pub var now = Day {}
pub var reading: Reading? = none
var seconds_to_next_report: F32 = 0

pub fn choose(chosen: Tool) { @tool = chosen }

pub fn toggle_pace(chosen: Pace) {
  @pace = if @pace == chosen { :steady } else { chosen }
}

pub fn advance(seconds: F32) {
  @world.advance(seconds * @pace.rate)
  @seconds_to_next_report -= seconds
  if @seconds_to_next_report <= 0 { report() }
}

fn report() {
  @now = @world.habitat.day
  @entries = ledger.entries(@world.habitat.shore)
  @notes = @world.journal.notes
  @portrait = @watched.map(id => Portrait.of(@world.ravens[id], @world.habitat.shore))
  if @reading is some(:list(_)) { list_stories() }

  // A story that the journal has let go is over, so the reader keeps the last copy of it.
  if @reading is some(:story(open)) and @world.journal.stories.get(open.id) is some(story) {
    @reading = :story(story)
  }

  @seconds_to_next_report = 0.2
}

pub fn list_stories() { @reading = :list(account.summaries(@world.journal)) }

pub fn read_story(id: Int) {
  story = @world.journal.stories.get(id) else return
  @reading = :story(story)
  report()
}

pub fn stop_reading() { @reading = none }

// The mouse's other buttons are the browser's.
pub fn press(event: PointerEvent) {
  if event.button == 0 { @pointers.press(event) }
}

// This hears a press anywhere on the page, since a pinch's other finger may land on a card.
pub fn count_fingers(event: PointerEvent) {
  is_first = browser.event_of(event.handle)?.as<browser.PointerEvent>()?.is_primary == true
  @has_second_finger_landed = not is_first or @pointers.count() > 1
}

// No tool acts from when a second finger lands until all have lifted.
fn is_pinching() -> Bool { @has_second_finger_landed and @pointers.count() > 0 }

pub fn drag(event: PointerEvent) {
  motion = @pointers.move(event) else return

  // With a brush in hand, it takes two fingers to move the camera.
  if @tool is :brush(stroke) and not is_pinching() {
    from = viewpoint.camera.point_under(pixels(motion.x - motion.dx, motion.y - motion.dy))
    @world.brush_fog(stroke, from, viewpoint.camera.point_under(pixels(motion.x, motion.y)))
  } else {
    viewpoint.move(motion)
  }
}

pub fn lift(event: PointerEvent) {
  was_pinching = is_pinching()
  if @pointers.lift(event) and not was_pinching {
    use_tool(viewpoint.camera.point_under(pixels(event.x, event.y)))
  }
}

pub fn use_tool_by_key() {
  if not is_pinching() { use_tool(viewpoint.camera.aim()) }
}

fn use_tool(at: Vec2) {
  match @tool {
    :strand(species) => strand(species, at.x)
    :brush(stroke) => @world.brush_fog(stroke, at, at)
    :watch => watch_nearest(at)
  }
}

fn strand(species: Species, x: F32) {
  if not @world.strand(species, x) {
    toasts.show("The shore is full. Let the ravens clear it first.")
  }
}

fn watch_nearest(at: Vec2) {
  if birds.nearest(@world.ravens, at) is some(raven) { watch(raven) }
}

pub fn watch(raven: RavenId) {
  @watched = raven
  viewpoint.look_at_raven(raven)
  report()
}

pub fn sway(raven: RavenId, carcass: Int, pressed: Urge) {
  @world.sway(raven, carcass, pressed)
  report()
}

pub fn stop_watching() {
  (@watched, @portrait) = (none, none)
  viewpoint.show_whole_coast()
}

pub fn cancel(event: PointerEvent) { @pointers.cancel(event) }
