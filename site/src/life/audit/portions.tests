// All portions eaten, hidden and remaining add up to the original carcass. The books are proved to
// balance, so this checks that they say what the birds did.
import shading { vec2 }
import ../../rules/food { Cache, Spot }
import ../carcass { Carcass }
import ../raven { Raven }
import ./feeding { has_eaten, has_picked_up }
import ./step { Step, Tally }

pub fn audit(step: Step, edit tally: Tally) {
  (earlier, shore) = (step.before.habitat.shore, step.after.habitat.shore)
  for (was, now) in step.ravens() { audit_errand(step, was, now, edit tally) }

  for id, carcass in shore.carcasses {
    food = carcass.feast.food
    expect food.eaten + food.caches.size + food.remaining == carcass.species.portions
    if earlier.carcasses.get(id) is some(known) {
      audit_books(step, known, carcass)
    } else {
      expect food.remaining == carcass.species.portions
    }
  }

  // A carcass only leaves the books once all of it has been eaten.
  for id, carcass in earlier.carcasses {
    expect shore.carcasses.has(id) or carcass.feast.food.eaten == carcass.species.portions
  }

  expect shore.carcasses.count((_, carcass) => carcass.feast.food.remaining > 0) <= 6
}

// A bird buries a portion, or digs one up, only while it's standing on the spot.
fn audit_errand(step: Step, was: Raven, now: Raven, edit tally: Tally) {
  if was.errand is :hiding(spot) and now.errand != was.errand {
    expect is_standing_on(spot, now)
    tally.buried += 1
  }

  if not has_eaten(was, now) and not has_picked_up(was, now) { return }
  match was.errand {
    :attending(id) => expect step.before.habitat.shore.carcasses.has(id)
    :digging(id, spot) => {
      expect step.before.habitat.shore.carcasses.has(id) and is_standing_on(spot, now)
      tally.dug_up += 1
    }
    else => panic("a bird got meat while it was {was.errand}")
  }
}

fn is_standing_on(spot: Spot, raven: Raven) -> Bool {
  not raven.body.is_flying and (raven.body.at - vec2(F32(spot.x), F32(spot.y))).length() < 2
}

// Replays what the birds were seen to do on the earlier figures.
fn audit_books(step: Step, earlier: Carcass, carcass: Carcass) {
  var eaten = earlier.feast.food.eaten, caches = copy earlier.feast.food.caches
  for (was, now) in step.ravens() {
    if was.errand == :attending(carcass.id) {
      if has_eaten(was, now) { eaten += 1 }
      if now.errand is :hiding(spot) { caches.push(Cache { owner: now.id, spot }) }
    }

    if was.errand is :digging(id, spot) and id == carcass.id and has_eaten(was, now) {
      index = caches.find(Cache { owner: now.id, spot }) else panic("that wasn't its own cache")
      _ = caches.remove(index)
      eaten += 1
    }
  }

  expect carcass.feast.food.eaten == eaten and carcass.feast.food.caches == caches
}
