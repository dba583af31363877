// A bird sets off behind another for the sake of one trip: the one that it was called to, or that
// its leader was on. A leader that turned to another carcass mustn't take its crowd along.
import ../../rules/census { raven_count }
import ../raven { Raven }
import ./step { Step, Tally }

// The carcass at the end of the trip that each bird last joined.
pub type Trips { joined: List<Int?> }

pub fn Trips.new() -> Trips { Trips { joined: List.filled(raven_count, none) } }

pub fn Trips.audit(edit self, step: Step, edit tally: Tally) {
  for (was, now) in step.ravens() {
    if was.errand is :following(leader, _) {
      audit_follower(step, now, step.before.ravens[leader], @joined[now.id], edit tally)
    }

    if trip_just_joined(step, was, now) is some(id) { @joined[now.id] = id }
    if now.errand is :following(_, id) { expect @joined[now.id] == id }
    if now.plan is :follow(leader, _)
        and step.after.ravens[leader].plan is :promised(id) | :lead(id) {
      expect @joined[now.id] == id
    }
  }
}

fn audit_follower(step: Step, now: Raven, leader: Raven, joined: Int?, edit tally: Tally) {
  goal = goal_of(leader) else return
  if joined == goal { return }

  if now.errand is :following(next, _) { expect next != leader.id }
  expect not learned_by_following(step, now, goal)
  tally.turned_aside += 1
}

fn learned_by_following(step: Step, raven: Raven, id: Int) -> Bool {
  step.before.habitat.shore.carcasses.get(id)?.feast.knowledge.has(raven.id) == false
    and step.after.habitat.shore.carcasses[id].feast.knowledge.sources[raven.id] is :followed(_, _)
}

fn trip_just_joined(step: Step, was: Raven, now: Raven) -> Int? {
  if now.plan is :follow(leader, _) and now.plan != was.plan {
    if step.before.ravens[leader].errand is :displaying(id) { return id }
    if step.after.ravens[leader].plan is :revisit(id) { return id }
  }

  :following(leader, _) = now.errand else return none
  is_by_chance = now.elapsed == 0 and was.plan is not :follow(_, _)
  if is_by_chance { goal_of(step.before.ravens[leader]) } else { none }
}

fn goal_of(raven: Raven) -> Int? {
  if raven.errand is :approaching(id) | :attending(id) { id } else { none }
}
