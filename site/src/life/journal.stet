// A naturalist's notes. The journal only watches. `Journal.witness` is the one way in, and says
// when each kind of note is taken. Their words are at the end of the file.
import ../rules/census { RavenId, resident_count }
import ../rules/feast { too_many_for_a_secret }
import ./carcass { Carcass }
import ./conduct
import ./day { Day }
import ./habitat { Habitat }
import ./names { name_of }
import ./raven { Plan, Raven }
import ./story { Deed, Note, Story }

// What the world is about to do, or has just done. `plans` are those that the birds had before they
// moved, since one that sets off drops its plan.
pub type Occasion =
  | before_step(time: F64, seconds: F32)
  | after_step(plans: List<Plan>)
  | after_stranding
  | before_press
  | after_press(raven: RavenId, carcass: Int)

// The turns in a carcass's story that the journal looks for, in this order. Each is noted once, or
// once a day.
table Turn         | is_daily: Bool {
  stranded         | false
  claimed          | false
  driven_off       | false
  kept_secret      | false
  led              | true
  lost             | true
  overwhelmed      | false
  word_out         | false
  common_knowledge | false
  picked_clean     | false
}

// A carcass has at most one note on each topic.
type Topic = turn(Turn, day: Int?) | deed(Deed, day: Int)

const looks_per_second = 7.0
const notes_kept = 4
const finished_stories_kept = 12

// `notes` has the latest few from the whole coast. `finished` has the ids of the carcasses that
// were most recently picked clean, in that order.
pub type Journal {
  pub readonly notes: List<Note> = [],
  pub readonly stories: Map<Int, Story> = Map(),
  finished: List<Int> = [],
  told: Map<Int, List<Topic>> = Map(),
}

pub fn Journal.new() -> Journal { Journal {} }

// The stories that a viewer can choose from, with the newest stranding first.
pub fn Journal.listed(self) -> List<Int> {
  @stories.keys().filter(id => @stories[id].left > 0 or @finished.has(id)).reversed()
}

pub fn Journal.witness(edit self, occasion: Occasion, ravens: [Raven], habitat: Habitat) {
  claim if occasion is :after_step(_) | :after_stranding
      or conduct.is_up_to_date(old self, habitat.shore) {
    conduct.is_up_to_date(self, habitat.shore)
  }

  match occasion {
    // Turns are only looked for a few times a second, but a story's times and marks are exact.
    :before_step(time, seconds) => if day.has_a_beat(time, seconds, looks_per_second) {
      @note_turns(ravens, habitat)
    }
    :after_step(plans) => {
      @keep_up(ravens, habitat)
      @note_deeds(ravens, habitat, plans: plans)
    }
    :after_stranding => @keep_up(ravens, habitat)

    // What has already happened is noted first, as it was before the press.
    :before_press => @note_turns(ravens, habitat)
    :after_press(swayed, id) => {
      carcass = habitat.shore.carcasses[id]
      @write(describe_press(swayed, carcass), carcass, habitat.day)
      @note_deeds(ravens, habitat)
    }
  }
}

// Starts a story for each new carcass, and copies what's new in the books into it.
fn Journal.keep_up(edit self, ravens: [Raven], habitat: Habitat) {
  claim conduct.is_up_to_date(self, habitat.shore)

  var is_at_a_milestone = false
  for id, carcass in habitat.shore.carcasses {
    if not @stories.has(id) { @stories[id] = Story.new(carcass, habitat.day) }
    edit story = @stories[id]
    passed = copy story.milestones
    story.catch_up(carcass, habitat.day)
    if story.milestones != passed { is_at_a_milestone = true }
    if story.milestones.picked_clean != passed.picked_clean { @finished.push(id) }
    if @finished.size > finished_stories_kept { _ = @finished.remove(0) }
  }

  @stories.retain((id, _) => habitat.shore.carcasses.has(id) or @finished.has(id))

  // A milestone's note doesn't wait for the next look, or the two could give different times.
  if is_at_a_milestone { @note_turns(ravens, habitat) }
}

fn Journal.note_turns(edit self, ravens: [Raven], habitat: Habitat) {
  claim if conduct.is_up_to_date(old self, habitat.shore) {
    conduct.is_up_to_date(self, habitat.shore)
  }

  @told.retain((id, _) => habitat.shore.carcasses.has(id))
  for _, carcass in habitat.shore.carcasses {
    for turn in Turn.all {
      topic = Topic.turn(turn, if turn.is_daily { habitat.day.number } else { none })
      @tell_once(topic, carcass, habitat.day, () => describe_turn(turn, carcass, ravens, habitat))
    }
  }
}

// Each bird that calls or slips away is marked, and the day's first is noted in the same moment, so
// that a story's tree and its notes agree. There are no `plans` after a press, which sets none off.
fn Journal.note_deeds(edit self, ravens: [Raven], habitat: Habitat, plans: [Plan] = []) {
  claim if conduct.is_up_to_date(old self, habitat.shore) {
    conduct.is_up_to_date(self, habitat.shore)
  }

  for raven in ravens {
    (deed, id) = match raven.errand {
      :displaying(cause) => (Deed.called, cause)
      :approaching(goal) if plans.get(raven.id) == :slip_away(goal) => (Deed.slipped_away, goal)
      else => continue
    }

    carcass = habitat.shore.carcasses[id]
    topic = Topic.deed(deed, habitat.day.number)
    @stories[id].mark(deed, raven.id)
    @tell_once(topic, carcass, habitat.day, () => describe_deed(deed, raven.id, carcass))
  }
}

// `describe` gives none if there's nothing to tell yet.
fn Journal.tell_once(edit self, topic: Topic, carcass: Carcass, now: Day, describe: fn() -> Text?) {
  claim differ_only_by_notes(old @stories, @stories)

  edit told = @told.get_or_insert(carcass.id, [])
  if told.has(topic) { return }
  text = describe() else return
  told.push(topic)
  @write(text, carcass, now)
}

fn Journal.write(edit self, take text: Text, carcass: Carcass, now: Day) {
  claim differ_only_by_notes(old @stories, @stories)

  number = (@notes.last()?.number else 0) + 1
  note = Note { number, tint: carcass.tint, at: now, text }
  @stories[carcass.id].add_note(note)
  @notes.push(note)
  if @notes.size > notes_kept { _ = @notes.remove(0) }
}

// Adding a note to a story leaves the rest of it, and every other story, as it was.
spec fn differ_only_by_notes(earlier: Map<Int, Story>, later: Map<Int, Story>) -> Bool {
  every id, was in earlier {
    later.get(id) is some(story)
      and story.left == was.left
      and identical(story.takings, was.takings)
      and identical(story.learnings, was.learnings)
  }
}

// `carcass` has the choice that the press has left.
fn describe_press(raven: RavenId, carcass: Carcass) -> Text {
  choice = match carcass.feast.urges[raven] {
    some(:call) => "urged to call for help with"
    some(:keep_quiet) => "urged to keep quiet about"
    none => "left to decide about"
  }

  "{name_of(raven)} is {choice} the {carcass.species.name}."
}

fn describe_deed(deed: Deed, raven: RavenId, carcass: Carcass) -> Text {
  (name, animal) = (name_of(raven), carcass.species.name)
  match deed {
    :called => "{name} wheels over the roost, calling for help with the {animal}."
    :slipped_away => "{name} slips off to the {animal} before the roost wakes."
  }
}

// This is none if the story isn't at that turn.
fn describe_turn(turn: Turn, carcass: Carcass, ravens: [Raven], habitat: Habitat) -> Text? {
  (animal, shore) = (carcass.species.name, carcass.territory().label)
  match turn {
    :stranded if carcass.is_ashore() => "The {animal} washes up at {shore}."
    :claimed if carcass.is_known_to_owners() => "The {shore} pair claims the {animal}."
    :driven_off => driven_off(carcass)
    :kept_secret => kept_secret(carcass, ravens)
    :led if 7 < habitat.day.hour < 9 => led(carcass, ravens)
    :lost if carcass.followers_lost_on == habitat.day.number =>
      "Birds bound for the {animal} lose their leader in the fog."
    :overwhelmed if carcass.is_overrun() and not carcass.guards.is_empty() =>
      "A crowd overwhelms the {shore} pair at the {animal}."
    :word_out => match try carcass.feast.leak() {
      :crowd_fed => "Word of the {animal} is out: a crowd has fed."
      :many_know => "Word of the {animal} is out: {too_many_for_a_secret} youngsters know."
    }
    :common_knowledge if carcass.is_common_knowledge() => "The {animal} is common knowledge."
    :picked_clean if not carcass.has_meat() => "The {animal} is picked clean."
    else => none
  }
}

fn driven_off(carcass: Carcass) -> Text? {
  youngster = try carcass.feast.receptions.find(:kept_off)
  decision = if carcass.feast.is_recruiting(youngster) {
    "It will bring others."
  } else if carcass.feast.urges[youngster] == :keep_quiet {
    "It keeps quiet."
  } else if carcass.feast.is_word_out() {
    "So small a find isn't worth a call."
  } else {
    "It keeps so small a find to itself."
  }

  "{name_of(youngster)} is driven off the {carcass.species.name}. {decision}"
}

fn kept_secret(carcass: Carcass, ravens: [Raven]) -> Text? {
  has_drawn_followers = ravens[resident_count..].any(
    raven => (raven.errand is :following(_, id) and id == carcass.id)
      or carcass.feast.knowledge.sources[raven.id] is :followed(_, _)
  )
  if has_drawn_followers or carcass.feast.is_word_out() { return none }
  youngster = resident_count + try carcass.feast.receptions[resident_count..].find(:fed_quietly)
  "{name_of(youngster)} feeds unchallenged at the {carcass.species.name}, and tells nobody."
}

fn led(carcass: Carcass, ravens: [Raven]) -> Text? {
  hopefuls = ravens.count(raven => {
    :following(leader, _) = raven.errand else return false
    ravens[leader].errand == :approaching(carcass.id)
  })

  if hopefuls < 5 {
    none
  } else {
    "Hopeful birds stream out behind those who know the {carcass.species.name}."
  }
}
