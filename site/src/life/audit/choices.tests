// A viewer who sways the birds. This remembers the choices for itself, and checks what each press
// does, and that the birds keep to it.
import random { Rng }
import ../../rules/census { RavenId, resident_count }
import ../../rules/feast { Urge }
import ../day
import ../raven { Raven }
import ../world { World }
import ./step { Step, Tally }
import ./stories

// `urges` is by bird and carcass.
pub type Choices { urges: Map<(Int, Int), Urge> }

pub fn Choices.new() -> Choices { Choices { urges: Map() } }

pub fn Choices.press(edit self, edit world: World, edit viewer: Rng, edit tally: Tally) {
  buttons = worth_pressing(world, edit viewer)
  if buttons.is_empty() { return }
  ((raven, id), pressed) = (buttons[viewer.below(buttons.size)], Urge.all[viewer.below(2)])
  if @urges.swap_remove((raven, id)) != pressed { @urges[(raven, id)] = pressed }

  before = copy world
  world.sway(raven, id, pressed)
  audit_press(Step { before, after: world }, raven, id, edit tally)
}

// A bird that's picked at random is seldom in the thick of things.
fn worth_pressing(world: World, edit viewer: Rng) -> List<(Int, Int)> {
  var buttons = List<(Int, Int)>()
  kind = viewer.below(4)
  for id, carcass in world.habitat.shore.carcasses {
    for raven in world.ravens[resident_count..] {
      is_of_the_kind = match kind {
        0 => raven.errand is :displaying(_) or raven.plan is :promised(_) | :lead(_)
        1 => carcass.feast.receptions[raven.id] is :kept_off
        2 => carcass.feast.urges[raven.id] is not none
        else => true
      }

      if is_of_the_kind and carcass.has_meat() and carcass.feast.knowledge.has(raven.id) {
        buttons.push((raven.id, id))
      }
    }
  }

  buttons
}

fn audit_press(press: Step, swayed: RavenId, id: Int, edit tally: Tally) {
  for other, carcass in press.after.habitat.shore.carcasses {
    expect carcass.feast.food == press.before.habitat.shore.carcasses[other].feast.food
  }

  stories.audit_agreement(press)
  is_evening = press.before.habitat.day.hour >= day.homing_time
  is_quiet = not press.after.habitat.shore.carcasses[id].feast.is_recruiting(swayed)
  for (was, now) in press.ravens() {
    if is_evening and is_quiet and was.plan == :follow(swayed, id) {
      expect now.plan is :wander and now.errand is not :wheeling
      tally.let_go += 1
    } else if not is_evening or now.id != swayed {
      expect now == was
    }
  }
}

pub fn Choices.audit(self, step: Step, edit tally: Tally) {
  is_morning = step.after.habitat.day.number > step.before.habitat.day.number
  for id, carcass in step.after.habitat.shore.carcasses {
    for raven in step.after.ravens {
      urge = @urges.get((raven.id, id))
      expect carcass.feast.urges[raven.id] == urge
      if urge == :keep_quiet {
        expect raven.errand != :displaying(id)
        if is_morning { expect raven.plan != :lead(id) }
      } else if urge == :call and carcass.has_meat() and is_home_at_dusk(raven, step.after) {
        if carcass.feast.receptions[raven.id] is not :kept_off { continue }
        expect raven.errand is :displaying(_)
        tally.called_when_urged += 1
      }
    }
  }
}

fn is_home_at_dusk(raven: Raven, world: World) -> Bool {
  day.homing_time <= world.habitat.day.hour < day.nightfall
    and raven.errand is :roosting | :wheeling | :displaying(_)
}
