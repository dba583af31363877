// How a resident raven chooses what to do next.
import shading { vec2 }
import ./coast
import ./following
import ./habitat { Habitat }
import ./raven { Errand, Raven }
import ./territory { Territory }

// It guards the carcass with the most meat, of those that it knows of on its own shore. Now and
// then it leaves to look over the rest.
pub fn choose_errand(raven: Raven, edit habitat: Habitat) -> Errand {
  territory = Territory.of(raven.id)
  largest = habitat.shore.known_to(raven.id, carcass => carcass.territory() == territory)
  if largest is some(id) and raven.errand is not :attending(_) { return :approaching(id) }
  mate = raven.id + 1 - raven.id % 2 * 2
  if largest is none and following.tail(raven, mate, habitat) is some(errand) { return errand }
  patrol(raven, territory, edit habitat)
}

// It flies along the foot of the cliff, to the farther end of its shore. It won't set out into fog.
fn patrol(raven: Raven, territory: Territory, edit habitat: Habitat) -> Errand {
  side: F32 = if raven.body.at.x < territory.middle() { 1 } else { -1 }
  x = territory.middle() + side * habitat.roll(110, 200)
  goal = coast.tideline(x) - vec2(0, 30)
  is_foggy = habitat.fog.is_thick_between(raven.body.at, goal)
  if is_foggy { :resting(raven.home) } else { :searching(goal) }
}
