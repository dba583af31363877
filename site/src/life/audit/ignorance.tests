// A bird that doesn't know of a carcass mustn't act as if it did. The books can't show that, so
// this takes such carcasses away, and expects the bird to do just what it would have.
import ../errands
import ../habitat { Habitat }
import ../raven { Raven }
import ./step { Step, Tally }

// It's too slow to try every bird, so this takes each that has just chosen an errand, and one more.
pub fn audit(step: Step, edit tally: Tally) {
  spot_check = (step.after.time * 1000.0).to_int_clamped() % step.after.ravens.size
  for (was, now) in step.ravens() {
    if was.errand != now.errand or was.id == spot_check {
      audit_bird(was, step.after.habitat, edit tally)
    }
  }
}

fn audit_bird(raven: Raven, habitat: Habitat, edit tally: Tally) {
  var real = copy habitat, in_real = copy raven
  errands.step(edit in_real, edit real, 0.1)

  // A follower may go by whether there's anything at the end of its leader's trip, but not by
  // where.
  var imagined = copy habitat, in_imagined = copy raven
  sought = if raven.errand is :following(leader, _) {
    habitat.glimpses[leader].bound_for
  } else {
    none
  }

  unknown = real.shore.carcasses.keys()
    .filter(id => not real.shore.carcasses[id].feast.knowledge.has(raven.id))
  imagined.shore.carcasses.retain((id, _) => sought == id or not unknown.has(id))
  if sought is some(id) and unknown.has(id) { imagined.shore.carcasses[id].at.x += 5000 }
  if not unknown.is_empty() { tally.kept_in_the_dark += 1 }

  errands.step(edit in_imagined, edit imagined, 0.1)
  expect in_imagined == in_real
}
