// The state of the page, and all that the viewer can do to it.
import shading { Vec2 }
import ../life/carcass { Species }
import ../life/day { Day }
import ../life/fog { Stroke }
import ../life/story { Note, Story }
import ../life/world { World }
import ../rules/census { RavenId }
import ../rules/feast { Urge }
import ./account { Summary }
import ./ledger { Entry }
import ./portrait { Portrait }
import ./viewpoint

// What's open beside the coast.
pub type Reading = list(List<Summary>) | story(Story)

pub table Pace | rate: F32 {
  paused       | 0
  steady       | 1
  hurried      | 4
}

pub var pace = Pace.steady

// The world keeps nothing on the GPU, so it goes on if that's lost.
pub var world = World.at_opening()
pub var watched: RavenId? = none

// The text is brought up to date a few times a second, which is as fast as anyone can read it.
pub var entries = ledger.entries(@world.habitat.shore)
pub var notes = List<Note>()
pub var portrait: Portrait? = none
pub var now = Day {}
pub var reading: Reading? = none
var seconds_to_next_report: F32 = 0

pub fn toggle_pace(chosen: Pace) {
  @pace = if @pace == chosen { :steady } else { chosen }
}

pub fn advance(seconds: F32) {
  @world.advance(seconds * @pace.rate)
  @seconds_to_next_report -= seconds
  if @seconds_to_next_report <= 0 { report() }
}

fn report() {
  @now = @world.habitat.day
  @entries = ledger.entries(@world.habitat.shore)
  @notes = @world.journal.notes
  @portrait = @watched.map(id => Portrait.of(@world.ravens[id], @world.habitat.shore))
  if @reading is some(:list(_)) { list_stories() }

  // A story that the journal has let go is over, so the reader keeps the last copy of it.
  if @reading is some(:story(open)) and @world.journal.stories.get(open.id) is some(story) {
    @reading = :story(story)
  }

  @seconds_to_next_report = 0.2
}

pub fn list_stories() { @reading = :list(account.summaries(@world.journal)) }

pub fn read_story(id: Int) {
  story = @world.journal.stories.get(id) else return
  @reading = :story(story)
  report()
}

pub fn stop_reading() { @reading = none }

// Returns false if the shore has no room.
pub fn strand(species: Species, x: F32) -> Bool { @world.strand(species, x) }

pub fn brush_fog(stroke: Stroke, from: Vec2, to: Vec2) { @world.brush_fog(stroke, from, to) }

pub fn watch(raven: RavenId) {
  @watched = raven
  viewpoint.look_at_raven(raven)
  report()
}

pub fn sway(raven: RavenId, carcass: Int, pressed: Urge) {
  @world.sway(raven, carcass, pressed)
  report()
}

pub fn stop_watching() {
  (@watched, @portrait) = (none, none)
  viewpoint.show_whole_coast()
}
