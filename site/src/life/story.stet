// What has happened at one carcass, and when. It's copied from the books, so it outlasts the bones.
import ../rules/census { RavenId, raven_count }
import ../rules/takings { Takings }
import ./carcass { Carcass, Species, Tint }
import ./day { Day }
import ./territory { Territory }

pub data Note { key number: Int, tint: Tint, at: Day, text: Text }

// How a bird came to know. One that saw the carcass for itself has no leader.
pub data Learning { leader: RavenId?, at: Day }

// What a bird may be marked for, in a story's tree.
pub type Deed = called | slipped_away

pub data Milestones {
  word_out: Day? = none,
  common_knowledge: Day? = none,
  picked_clean: Day? = none,
}

// `learnings` is in order of learning, and birds that learned in the same step go by their numbers.
pub type Story {
  pub readonly id: Int,
  pub readonly species: Species,
  pub readonly tint: Tint,
  pub readonly territory: Territory,
  pub readonly stranded_at: Day,
  pub readonly takings: Takings,
  pub readonly left: Size,
  pub readonly milestones: Milestones = Milestones {},
  pub readonly learnings: Map<RavenId, Learning> = Map(),
  pub readonly called: Set<RavenId> = Set(),
  pub readonly slipped_away: Set<RavenId> = Set(),
  pub readonly notes: List<Note> = [],
}
  // No bird's leader or time, and no note, changes later.
  claim every method {
    every raven, learning in old @learnings {
      @learnings.get(raven) is some(kept) and identical(kept, learning)
    }
  }
  claim every method {
    @notes.size >= old @notes.size and every k, note in old @notes { identical(@notes[k], note) }
  }

// Its shares add up to the whole animal, its takes to what's eaten and hidden, and it has every
// bird that knows.
pub spec fn Story.agrees_with(self, carcass: Carcass) -> Bool {
  food = carcass.feast.food
  @left == food.remaining
    and @takings.by_residents + @takings.before_word + @takings.after_word + @left == food.whole
    and @takings.takes.sum() == food.eaten + food.caches.size
    and every raven in 0..raven_count {
      if carcass.feast.knowledge.has(raven) { @learnings.has(raven) }
    }
}

pub fn Story.new(carcass: Carcass, now: Day) -> Story {
  Story {
    id: carcass.id,
    species: carcass.species,
    tint: carcass.tint,
    territory: carcass.territory(),
    stranded_at: now,
    takings: carcass.feast.takings,
    left: carcass.feast.food.remaining,
  }
}

// Whatever is new in the books is taken to have happened `now`.
pub fn Story.catch_up(edit self, carcass: Carcass, now: Day) {
  claim @agrees_with(carcass) and identical(@takings, carcass.feast.takings)

  // It only gains a bird that knows, under the one that it followed.
  claim every raven, learning in @learnings {
    (old @learnings).has(raven) or match carcass.feast.knowledge.sources[raven] {
      :unaware => false
      :saw => learning.leader is none
      :followed(leader, _) => learning.leader == leader
    }
  }

  (@takings, @left) = (carcass.feast.takings, carcass.feast.food.remaining)
  @milestones.catch_up(carcass, now)
  for raven, source in carcass.feast.knowledge.sources {
    if source is :unaware or @learnings.has(raven) { continue }
    leader: RavenId? = if source is :followed(ahead, _) { ahead } else { none }
    @learnings[raven] = Learning { leader, at: now }
  }
}

fn Milestones.catch_up(edit self, carcass: Carcass, now: Day) {
  if @word_out is none and carcass.feast.is_word_out() { @word_out = now }
  if @common_knowledge is none and carcass.is_common_knowledge() { @common_knowledge = now }
  if @picked_clean is none and not carcass.has_meat() { @picked_clean = now }
}

pub fn Story.add_note(edit self, note: Note) { @notes.push(note) }

pub fn Story.mark(edit self, deed: Deed, raven: RavenId) {
  match deed {
    :called => @called.add(raven)
    :slipped_away => @slipped_away.add(raven)
  }
}
