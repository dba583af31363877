// A story gains just what the birds were seen to do in each step, and nothing in it changes later.
import ../../rules/census { resident_count }
import ../carcass { Carcass }
import ../day { Day }
import ../names { name_of }
import ../story { Learning, Story }
import ./feeding { has_eaten, has_picked_up }
import ./step { Step }

pub fn audit(step: Step) {
  for id, carcass in step.after.habitat.shore.carcasses {
    story = step.after.journal.stories[id]
    if not step.before.habitat.shore.carcasses.has(id) {
      expect story == Story.new(carcass, step.after.habitat.day)
      continue
    }

    earlier = step.before.journal.stories[id]
    audit_learning(step, carcass, earlier, story)
    audit_takes(step, carcass, earlier, story)
    audit_marks(step, earlier, story)
    audit_times(step, carcass, earlier, story)
  }

  audit_agreement(step)

  for id, story in step.after.journal.stories {
    expect step.after.habitat.shore.carcasses.has(id) or story == step.before.journal.stories[id]
  }
}

fn audit_learning(step: Step, carcass: Carcass, earlier: Story, story: Story) {
  var order = earlier.learnings.keys()
  for raven, source in carcass.feast.knowledge.sources {
    if source is :unaware { continue }
    if not earlier.learnings.has(raven) { order.push(raven) }
    at = earlier.learnings.get(raven)?.at else step.after.habitat.day
    expect story.learnings[raven]
      == Learning { leader: if source is :followed(leader, _) { leader } else { none }, at }
  }

  expect story.learnings.keys() == order
}

fn audit_takes(step: Step, carcass: Carcass, earlier: Story, story: Story) {
  (takings, food) = (story.takings, carcass.feast.food)
  for (was, now) in step.ravens() {
    is_served =
      was.errand == :attending(story.id) and (has_eaten(was, now) or has_picked_up(was, now))
    expect takings.takes[now.id] - earlier.takings.takes[now.id] == if is_served { 1 } else { 0 }
  }

  expect story.left == food.remaining and takings.takes.sum() == food.eaten + food.caches.size
  expect takings.before_word + takings.after_word == takings.takes[resident_count..].sum()
  if story.milestones.word_out is none { expect takings.after_word == 0 }
  if earlier.milestones.word_out is not none {
    expect takings.before_word == earlier.takings.before_word
  }
}

// To an onlooker, a youngster slips away if it sets off for a carcass before sunrise.
fn audit_marks(step: Step, earlier: Story, story: Story) {
  var called = copy earlier.called, slipped_away = copy earlier.slipped_away
  is_dark = step.after.habitat.day.hour < day.sunrise
  for raven in step.after.ravens[resident_count..] {
    if raven.errand == :displaying(story.id) { called.add(raven.id) }
    if raven.errand == :approaching(story.id) and is_dark { slipped_away.add(raven.id) }
  }

  expect story.called == called and story.slipped_away == slipped_away
}

// A note only names a bird that the tree marks so. A day on which any bird calls, or slips away,
// has one note of that. This holds after a press too, since the viewer may have paused.
pub fn audit_agreement(step: Step) {
  now = step.after.habitat.day
  for id, story in step.after.journal.stories {
    today = story.notes.filter(note => note.at.number == now.number)
    youngsters = step.after.ravens[resident_count..]
    is_any_calling = youngsters.any(raven => raven.errand == :displaying(id))
    is_any_slipping =
      now.hour < day.sunrise and youngsters.any(raven => raven.errand == :approaching(id))
    for (words, marked, is_happening) in [
      (" wheels over ", story.called, is_any_calling),
      (" slips off ", story.slipped_away, is_any_slipping),
    ] {
      notes = today.filter(note => note.text.contains(words))
      expect notes.size == 1 or (notes.is_empty() and not is_happening)
      for note in notes {
        expect marked.any(raven => note.text.starts_with(name_of(raven) + words))
      }
    }
  }
}

fn audit_times(step: Step, carcass: Carcass, earlier: Story, story: Story) {
  now = step.after.habitat.day
  fresh = story.notes[earlier.notes.size..]
  expect story.stranded_at == earlier.stranded_at
  expect story.notes[..earlier.notes.size] == earlier.notes
  expect fresh.all(note => note.text.contains(carcass.species.name))

  // The journal takes its usual looks as a step begins, and notes a milestone as one ends.
  expect fresh.all(note => note.at == step.before.habitat.day or note.at == now)

  (passed, reached) = (earlier.milestones, story.milestones)
  for (was, at, has_come, words) in [
    (passed.word_out, reached.word_out, carcass.feast.is_word_out(), " is out: "),
    (passed.common_knowledge, reached.common_knowledge, carcass.count_informed() > 90, "common"),
    (passed.picked_clean, reached.picked_clean, not carcass.has_meat(), "picked clean"),
  ] {
    is_new = has_come and was is none
    expect at == if is_new { some(now) } else { was }
    noted = fresh.filter(note => note.text.contains(words))
    expect noted.size == (if is_new { 1 } else { 0 }) and noted.all(note => note.at == now)
  }
}
