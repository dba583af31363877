// The page's text is copied from the world a few times a second, which is as fast as anyone can
// read it, and at once after a press.
import ../life/day { Day }
import ../life/story { Note }
import ./ledger
import ./reader
import ./session
import ./watched

const seconds_between_reports: F32 = 0.2

pub var now = Day {}
pub var entries = ledger.entries(session.world.habitat.shore)
pub var notes = List<Note>()
var seconds_to_next: F32 = 0

pub fn refresh_if_due(seconds_passed: F32) {
  @seconds_to_next -= seconds_passed
  if @seconds_to_next <= 0 { refresh() }
}

pub fn refresh() {
  @now = session.world.habitat.day
  @entries = ledger.entries(session.world.habitat.shore)
  @notes = session.world.journal.notes
  watched.refresh()
  reader.refresh()
  @seconds_to_next = seconds_between_reports
}
