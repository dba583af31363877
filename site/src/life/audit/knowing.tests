// A raven knows a carcass only by seeing it or following a bird that does.
import ../../rules/census { RavenId }
import ../carcass { Carcass }
import ../raven { Raven }
import ./sight
import ./step { Step, Tally }

pub fn audit(step: Step, edit tally: Tally) {
  for _, carcass in step.after.habitat.shore.carcasses { audit_blame(step, carcass) }
  for (was, now) in step.ravens() {
    audit_following(step, was, now, edit tally)
    for _, carcass in step.after.habitat.shore.carcasses {
      audit_learning(step, was, carcass, edit tally)
      if is_bound_for(now, carcass.id) { expect carcass.feast.knowledge.has(now.id) }
    }
  }
}

fn is_bound_for(raven: Raven, id: Int) -> Bool {
  raven.errand == :approaching(id) or raven.errand == :attending(id)
}

fn audit_learning(step: Step, raven: Raven, carcass: Carcass, edit tally: Tally) {
  source = carcass.feast.knowledge.sources[raven.id]
  earlier = step.before.habitat.shore.carcasses.get(carcass.id)
  if not carcass.is_ashore() { expect source is :unaware }
  if earlier is some(known) and known.feast.knowledge.has(raven.id) {
    expect source == known.feast.knowledge.sources[raven.id]
    return
  }

  view = sight.of_carcass(step.after.habitat.fog, raven.body.at, carcass)
  is_looking = raven.errand is not :roosting and carcass.is_ashore() and carcass.has_meat()
  match source {
    :unaware => {
      if is_looking { expect view is not :plain }
      if is_looking and view is :hidden_by_fog { tally.hidden_by_fog += 1 }
    }
    :saw => {
      expect not view.is_impossible()
      tally.seen += 1
    }
    :followed(id, _) => {
      leader = step.before.ravens[id]
      expect raven.errand == :following(id, carcass.id) and is_bound_for(leader, carcass.id)
      expect earlier?.feast.knowledge.has(id) == true

      // It has come within sight of the carcass, or right up to a leader that's standing by it.
      expect not view.is_impossible()
        or (leader.errand is :attending(_) and (leader.body.at - raven.body.at).length() < 25)
      expect (raven.body.at - carcass.at).length() - carcass.species.length / 2 < 140
      tally.followed += 1
    }
  }
}

// A bird follows another for just as long as it can see that one on the trip that it joined.
fn audit_following(step: Step, was: Raven, now: Raven, edit tally: Tally) {
  fog = step.after.habitat.fog

  // One that leaves its perch on last night's plan looks for its leader in the next step.
  if now.errand is :following(id, _) and was.errand is not :roosting {
    leader = step.before.ravens[id]
    eye = if was.errand == now.errand { was.body.at } else { now.body.at }
    expect leader.errand is :approaching(_) | :attending(_)
    expect not sight.of_bird(fog, eye, leader.body.at).is_impossible()
  }

  if was.errand is :following(id, goal) and now.errand is not :following(_, _) | :homing {
    leader = step.before.ravens[id]
    if not is_bound_for(leader, goal) { return }
    carcass = step.after.habitat.shore.carcasses.get(goal) else return
    if carcass.feast.knowledge.has(now.id) { return }
    view = sight.of_bird(fog, was.body.at, leader.body.at)
    expect view is not :plain
    if view is :hidden_by_fog {
      expect carcass.followers_lost_on == step.after.habitat.day.number
      tally.lost_in_fog += 1
    }
  }
}

// The field notes only blame the fog for a leader that would have been in sight without it.
fn audit_blame(step: Step, carcass: Carcass) {
  earlier = step.before.habitat.shore.carcasses.get(carcass.id) else return
  if carcass.followers_lost_on == earlier.followers_lost_on { return }
  expect step.before.ravens.any(raven => {
    :following(id, _) = raven.errand else return false
    leader = step.before.ravens[id]
    is_bound_for(leader, carcass.id)
      and sight.of_bird(step.after.habitat.fog, raven.body.at, leader.body.at) is :hidden_by_fog
        | :doubtful
  })
}
