// Who gets meat from a carcass. This goes by where the birds stand and how hungry they are, and
// then compares that with the books.
import ../../rules/census { resident_count }
import ../carcass { Carcass }
import ../coast
import ../raven { Raven }
import ./step { Step, Tally }

pub fn audit(step: Step, edit tally: Tally) {
  for id, carcass in step.after.habitat.shore.carcasses {
    earlier = step.before.habitat.shore.carcasses.get(id) else continue
    crowd = count_crowd(step, carcass)
    expect (carcass.guards.size, carcass.intruders.size) == (crowd.guards, crowd.youngsters)

    var taken = 0
    for (was, now) in step.ravens() {
      is_served = was.errand == :attending(id) and (has_eaten(was, now) or has_picked_up(was, now))
      if is_served {
        audit_meal(now, carcass, crowd, edit tally)
        taken += 1
      } else {
        audit_going_without(was, earlier, carcass, crowd, edit tally)
      }
    }

    expect earlier.feast.food.remaining - carcass.feast.food.remaining == taken
  }
}

// Nothing but a meal makes a bird less hungry.
pub fn has_eaten(was: Raven, now: Raven) -> Bool { now.hunger < was.hunger }

pub fn has_picked_up(was: Raven, now: Raven) -> Bool {
  now.errand is :hiding(_) and was.errand != now.errand
}

pub data Crowd { guards: Int, youngsters: Int, needed: Int }

fn Crowd.is_barred(self) -> Bool { @guards > 0 and @youngsters < @needed }

// A bird that counts in the crowd has to be there, and a guard has to be on its own shore.
pub fn count_crowd(step: Step, carcass: Carcass) -> Crowd {
  shore = (carcass.at.x / 400).to_int_clamped(0, 3)
  var crowd = Crowd { guards: 0, youngsters: 0, needed: [9, 12, 6, 9][shore] }
  for raven in step.before.ravens {
    if raven.errand != :attending(carcass.id) { continue }
    expect is_on_the_beach_by(raven, carcass)
    if raven.id < resident_count {
      expect raven.id / 2 == shore
      crowd.guards += 1
    } else {
      crowd.youngsters += 1
    }
  }

  crowd
}

// Those that wait stand up to 46 and a quarter of its length past either end. A bird counts from
// when it's within 12 of its place, and a guard's place may be beside another bird. One that
// flutters from end to end is bent off its line by the air, and may leave the sand.
fn is_on_the_beach_by(raven: Raven, carcass: Carcass) -> Bool {
  (at, reach) = (raven.body.at, carcass.species.length * 0.75 + 46 + 24)

  // A carcass lies level, even where the tideline slopes.
  off_line = min((at.y - coast.tideline(at.x).y).abs(), (at.y - carcass.at.y).abs())
  (at.x - carcass.at.x).abs() < reach
    and off_line < (if raven.body.is_flying { reach } else { 21 + 24 })
}

fn is_at_the_meat(raven: Raven, carcass: Carcass) -> Bool {
  gap = raven.body.at - carcass.at
  not raven.body.is_flying
    and gap.x.abs() < carcass.species.length * 0.4 + 8
    and gap.y.abs() < carcass.species.length * 0.13 + 7
}

fn audit_meal(raven: Raven, carcass: Carcass, crowd: Crowd, edit tally: Tally) {
  expect is_at_the_meat(raven, carcass)
  expect not carcass.feast.is_recruiting(raven.id)
  expect carcass.feast.receptions[raven.id]
    == if crowd.youngsters >= crowd.needed { :fed_in_crowd } else { :fed_quietly }
  if raven.id < resident_count { return }

  expect not crowd.is_barred()
  if crowd.guards > 0 { tally.past_guards += 1 }
}

// All that the books can learn of a bird that got nothing is that the guards kept it off.
fn audit_going_without(
  raven: Raven,
  earlier: Carcass,
  carcass: Carcass,
  crowd: Crowd,
  edit tally: Tally,
) {
  (was, now, id) = (earlier.feast, carcass.feast, raven.id)
  if was.receptions[id] == now.receptions[id] and was.would_recruit[id] == now.would_recruit[id] {
    return
  }

  expect raven.errand == :attending(carcass.id) and id >= resident_count
  expect now.receptions[id] is :kept_off and crowd.is_barred()
  if now.would_recruit[id] and not was.would_recruit[id] {
    expect was.food.remaining > crowd.needed  // There's enough to go round.
    tally.recruited += 1
  }
}
