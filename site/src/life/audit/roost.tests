// A finder recruits only when it was kept from feeding. This looks at who calls, who answers, and
// who is followed out in the morning.
import ../../rules/census { RavenId }
import ../../rules/feast { Reception }
import ../coast
import ../raven { Raven }
import ../world { World }
import ./step { Step, Tally }

pub fn audit(step: Step, edit tally: Tally) {
  is_morning = step.after.habitat.day.number > step.before.habitat.day.number
  for (was, now) in step.ravens() {
    if now.errand is :displaying(id) { expect fared_as(step.after, now.id, id, :kept_off) }
    if now.errand is :wheeling { expect now.plan is :follow(_, _) }

    // A bird that was won over sets off behind its own leader.
    if now.errand is :following(leader, _) and was.plan is :follow(meant, _) {
      expect leader == meant
    }

    :follow(leader, _) = now.plan else continue
    if is_morning {
      audit_morning(step.after, was, now, step.after.ravens[leader], edit tally)
    } else if was.plan != now.plan {
      audit_answer(step, was, now, step.before.ravens[leader])
      tally.won_over += 1
    }
  }
}

// Between mornings, only a call can make a bird plan to follow another.
fn audit_answer(step: Step, was: Raven, now: Raven, leader: Raven) {
  :displaying(id) = leader.errand else panic("a bird that wasn't calling won a follower")
  expect fared_as(step.before, leader.id, id, :kept_off)
  expect (was.body.at - coast.roost).length() < 220
    and (leader.body.at - coast.roost).length() < 400
  expect now.errand is :wheeling | :homing
}

// One that was won over last night follows a bird that's going back to where it was kept off. Any
// other picks a neighbor that's going back to where it fed in a crowd.
fn audit_morning(world: World, was: Raven, now: Raven, leader: Raven, edit tally: Tally) {
  match leader.plan {
    :lead(id) => expect was.plan == now.plan and fared_as(world, leader.id, id, :kept_off)
    :revisit(id) => {
      expect was.plan != now.plan and fared_as(world, leader.id, id, :fed_in_crowd)
      tally.hopeful += 1
    }
    else => panic("a bird means to follow one whose plan is {leader.plan}")
  }
}

// The audit of feeding checks that these records are true.
fn fared_as(world: World, raven: RavenId, id: Int, reception: Reception) -> Bool {
  carcass = world.habitat.shore.carcasses.get(id) else return false
  carcass.feast.receptions[raven] == reception and carcass.feast.knowledge.has(raven)
}
