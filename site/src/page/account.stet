// The figures that the page shows in a carcass's story: who led whom, and who got the meat.
import fields
import ../life/carcass { Tint }
import ../life/journal { Journal }
import ../life/names { name_of }
import ../life/story { Story }
import ../rules/census { RavenId, is_resident, raven_count }

// `through` counts the youngsters that learned through this bird, at any depth.
pub data Knower {
  id: RavenId,
  leader: RavenId?,
  learned: Text,
  portions: Size,
  through: Size,
  has_called: Bool,
  has_slipped_away: Bool,
}

// They're in order of learning.
pub fn knowers(story: Story) -> List<Knower> {
  through = count_through(story)
  story.learnings.map((id, learning) => Knower {
    id,
    leader: learning.leader,
    learned: learning.at.label(),
    portions: story.takings.takes[id],
    through: through[id],
    has_called: story.called.has(id),
    has_slipped_away: story.slipped_away.has(id),
  })
}

fn count_through(story: Story) -> List<Size> {
  var counts: List<Size> = List.filled(raven_count, 0)
  for youngster in informed(story) {
    var bird = youngster
    while story.learnings[bird].leader is some(leader) {
      counts[leader] += 1
      bird = leader
    }
  }

  counts
}

// The youngsters that know, in order of learning.
pub fn informed(story: Story) -> List<RavenId> {
  story.learnings.keys().filter(raven => not is_resident(raven))
}

pub table Share | label: Str {
  residents     | "Residents"
  before        | "Youngsters, before word was out"
  after         | "Youngsters, after"
  left          | "Left"
}

pub fn Share.of(self, story: Story) -> Size {
  match self {
    :residents => story.takings.by_residents
    :before => story.takings.before_word
    :after => story.takings.after_word
    :left => story.left
  }
}

pub fn finder(story: Story) -> RavenId? { informed(story).first() }

// The finder's take, beside the average of the other youngsters that know.
pub fn how_the_finder_fared(story: Story) -> Text {
  first = finder(story) else {
    return if story.left > 0 { "No youngster has found it yet." } else { "No youngster found it." }
  }

  own = "The finder, {name_of(first)}, took {story.takings.takes[first]}"
  others = informed(story)[1..].map(raven => story.takings.takes[raven])
  if others.is_empty() { return "{own}. No other youngster knows." }

  tenths = (others.sum() * 20 + others.size) / (others.size * 2)  // A half rounds up.
  rest = others.size.with_noun("other youngster that knows", "other youngsters that know")
  "{own}, against an average of {tenths / 10}.{tenths % 10} for the {rest}."
}

// A story's row in the list.
pub data Summary {
  id: Int,
  animal: Text,
  tint: Tint?,
  shore: Text,
  day: Int,
  informed: Int,
  finders_take: Int?,
}

pub Summary is fields.Fields

pub fn summaries(journal: Journal) -> List<Summary> {
  journal.listed().map(id => {
    story = journal.stories[id]
    Summary {
      id,
      animal: story.species.label,
      tint: tint_of(story),
      shore: story.territory.label,
      day: story.stranded_at.number,
      informed: informed(story).size,
      finders_take: finder(story).map(raven => story.takings.takes[raven]),
    }
  })
}

// Bare bones give up their tint to the next carcass.
pub fn tint_of(story: Story) -> Tint? {
  if story.left > 0 { story.tint } else { none }
}
