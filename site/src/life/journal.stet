// A naturalist's notes. The journal only watches, and writes down each turn in a carcass's story.
import ../rules/census { RavenId, raven_count, resident_count }
import ../rules/feast { too_many_for_a_secret }
import ./carcass { Carcass }
import ./conduct
import ./day { Day }
import ./habitat { Habitat }
import ./names { name_of }
import ./raven { Plan, Raven }
import ./story { Note, Story }

// A turn with a day's number can be noted again on another day.
type Turn =
  | stranded
  | claimed
  | driven_off
  | kept_secret
  | called(day: Int)
  | led(day: Int)
  | slipped_away(day: Int)
  | lost(day: Int)
  | overwhelmed
  | word_out
  | common_knowledge
  | picked_clean

const notes_kept = 4
const finished_stories_kept = 12

// `notes` has the latest few from the whole coast. `finished` has the ids of the carcasses that
// were most recently picked clean, in that order.
pub type Journal {
  pub readonly notes: List<Note> = [],
  pub readonly stories: Map<Int, Story> = Map(),
  finished: List<Int> = [],
  told: Map<Int, List<Turn>> = Map(),
}

pub fn Journal.new() -> Journal { Journal {} }

// The stories that a viewer can choose from, with the newest stranding first.
pub fn Journal.listed(self) -> List<Int> {
  @stories.keys().filter(id => @stories[id].left > 0 or @finished.has(id)).reversed()
}

// This is called after every step and stranding, so that a story's times are exact.
pub fn Journal.keep_up(edit self, ravens: [Raven], habitat: Habitat) {
  claim conduct.is_up_to_date(self, habitat.shore)

  var is_at_a_milestone = false
  for id, carcass in habitat.shore.carcasses {
    if not @stories.has(id) { @stories[id] = Story.new(carcass, habitat.day) }
    edit story = @stories[id]
    passed = copy story.milestones
    story.catch_up(carcass, habitat.day)
    if story.milestones != passed { is_at_a_milestone = true }
    if story.milestones.picked_clean != passed.picked_clean { @finished.push(id) }
    if @finished.size > finished_stories_kept { _ = @finished.remove(0) }
  }

  @stories.retain((id, _) => habitat.shore.carcasses.has(id) or @finished.has(id))

  // A milestone's note doesn't wait for the next look, or the two could give different times.
  if is_at_a_milestone { @observe(ravens, habitat) }
}

// A call is marked and noted together, so that a story's tree and its notes agree. This is called
// after every step and press.
pub fn Journal.mark_calls(edit self, ravens: [Raven], habitat: Habitat) {
  claim if conduct.is_up_to_date(old self, habitat.shore) {
    conduct.is_up_to_date(self, habitat.shore)
  }

  for raven in ravens {
    :displaying(id) = raven.errand else continue
    carcass = habitat.shore.carcasses[id]
    @stories[id].mark_called(raven.id)
    text =
      "{name_of(raven.id)} wheels over the roost, calling for help with the {carcass.species.name}."
    @tell_once(:called(habitat.day.number), text, carcass, habitat.day)
  }
}

// So is a bird that slips away. `plans` are those that the birds had when the step began, since one
// that sets off drops its plan.
pub fn Journal.mark_slips(edit self, ravens: [Raven], plans: [Plan], habitat: Habitat) {
  claim if conduct.is_up_to_date(old self, habitat.shore) {
    conduct.is_up_to_date(self, habitat.shore)
  }

  for raven in ravens {
    :approaching(id) = raven.errand else continue
    if plans[raven.id] != :slip_away(id) { continue }
    carcass = habitat.shore.carcasses[id]
    @stories[id].mark_slipped_away(raven.id)
    text = "{name_of(raven.id)} slips off to the {carcass.species.name} before the roost wakes."
    @tell_once(:slipped_away(habitat.day.number), text, carcass, habitat.day)
  }
}

pub fn Journal.observe(edit self, ravens: [Raven], habitat: Habitat) {
  claim if conduct.is_up_to_date(old self, habitat.shore) {
    conduct.is_up_to_date(self, habitat.shore)
  }

  today = habitat.day.number
  turns: List<Turn> = [
    :stranded,
    :claimed,
    :driven_off,
    :kept_secret,
    :led(today),
    :lost(today),
    :overwhelmed,
    :word_out,
    :common_knowledge,
    :picked_clean,
  ]
  @told.retain((id, _) => habitat.shore.carcasses.has(id))
  for id, carcass in habitat.shore.carcasses {
    for turn in turns {
      if @told.get_or_insert(id, []).has(turn) { continue }
      text = describe(turn, carcass, ravens, habitat) else continue
      @tell_once(turn, text, carcass, habitat.day)
    }
  }
}

fn Journal.tell_once(edit self, turn: Turn, take text: Text, carcass: Carcass, now: Day) {
  claim differ_only_by_notes(old @stories, @stories)

  edit told = @told.get_or_insert(carcass.id, [])
  if told.has(turn) { return }
  told.push(turn)
  @write(text, carcass, now)
}

// `carcass` has the choice that the press has left.
pub fn Journal.note_press(edit self, raven: RavenId, carcass: Carcass, now: Day) {
  choice = match carcass.feast.urges[raven] {
    some(:call) => "urged to call for help with"
    some(:keep_quiet) => "urged to keep quiet about"
    none => "left to decide about"
  }

  @write("{name_of(raven)} is {choice} the {carcass.species.name}.", carcass, now)
}

fn Journal.write(edit self, take text: Text, carcass: Carcass, now: Day) {
  claim differ_only_by_notes(old @stories, @stories)

  number = (@notes.last()?.number else 0) + 1
  note = Note { number, tint: carcass.tint, at: now, text }
  @stories.get_or_insert(carcass.id, Story.new(carcass, now)).add_note(note)
  @notes.push(note)
  if @notes.size > notes_kept { _ = @notes.remove(0) }
}

// Adding a note to a story leaves the rest of it, and every other story, as it was.
spec fn differ_only_by_notes(earlier: Map<Int, Story>, later: Map<Int, Story>) -> Bool {
  every id, was in earlier {
    later.get(id) is some(story)
      and story.left == was.left
      and identical(story.takings, was.takings)
      and identical(story.learnings, was.learnings)
  }
}

// The note for a turn, or none if the story isn't at that turn.
fn describe(turn: Turn, carcass: Carcass, ravens: [Raven], habitat: Habitat) -> Text? {
  (animal, shore) = (carcass.species.name, carcass.territory().label)
  match turn {
    :stranded if carcass.is_ashore() => "The {animal} washes up at {shore}."
    :claimed if carcass.is_known_to_owners() => "The {shore} pair claims the {animal}."
    :driven_off => driven_off(carcass)
    :kept_secret => kept_secret(carcass, ravens)
    :led(_) if 7 < habitat.day.hour < 9 => led(carcass, ravens)
    :lost(today) if carcass.followers_lost_on == today =>
      "Birds bound for the {animal} lose their leader in the fog."
    :overwhelmed if carcass.is_overrun() and not carcass.guards.is_empty() =>
      "A crowd overwhelms the {shore} pair at the {animal}."
    :word_out => match try carcass.feast.leak() {
      :crowd_fed => "Word of the {animal} is out: a crowd has fed."
      :many_know => "Word of the {animal} is out: {too_many_for_a_secret} youngsters know."
    }
    :common_knowledge if carcass.is_common_knowledge() => "The {animal} is common knowledge."
    :picked_clean if not carcass.has_meat() => "The {animal} is picked clean."
    else => none
  }
}

fn driven_off(carcass: Carcass) -> Text? {
  youngster = try carcass.feast.receptions.find(:kept_off)
  decision = if carcass.feast.is_recruiting(youngster) {
    "It will bring others."
  } else if carcass.feast.urges[youngster] == :keep_quiet {
    "It keeps quiet."
  } else if carcass.feast.is_word_out() {
    "So small a find isn't worth a call."
  } else {
    "It keeps so small a find to itself."
  }

  "{name_of(youngster)} is driven off the {carcass.species.name}. {decision}"
}

fn kept_secret(carcass: Carcass, ravens: [Raven]) -> Text? {
  has_drawn_followers = ravens[resident_count..].any(
    raven => (raven.errand is :following(_, id) and id == carcass.id)
      or carcass.feast.knowledge.sources[raven.id] is :followed(_, _)
  )
  if has_drawn_followers or carcass.feast.is_word_out() { return none }
  youngster = resident_count + try carcass.feast.receptions[resident_count..].find(:fed_quietly)
  "{name_of(youngster)} feeds unchallenged at the {carcass.species.name}, and tells nobody."
}

fn led(carcass: Carcass, ravens: [Raven]) -> Text? {
  hopefuls = ravens.count(raven => {
    :following(leader, _) = raven.errand else return false
    ravens[leader].errand == :approaching(carcass.id)
  })

  if hopefuls < 5 {
    none
  } else {
    "Hopeful birds stream out behind those who know the {carcass.species.name}."
  }
}
