// Runs the world for days while a viewer meddles, and checks every step against the rules. The
// proofs cover each carcass's books. This covers what the birds write in them, and works out the
// distances and the crowds for itself.
import random { Rng }
import shading { Vec2, vec2 }
import ../rules/census { raven_count, resident_count }
import ./carcass { Carcass, Species }
import ./fog
import ./raven { Raven }
import ./world { World }

// How often each kind of event has been checked.
data Tally { seen: Int = 0, followed: Int = 0, recruited: Int = 0, past_guards: Int = 0 }

// The page steps by a frame's length, or by four times that when it's hurried. `World.advance` cuts
// anything longer than 0.1 seconds into steps, which world.tests checks.
type Pace = longest | steady | hurried | uneven

fn step_length(pace: Pace, edit viewer: Rng) -> F32 {
  match pace {
    :longest => 0.1
    :steady => 1.0 / 60.0
    :hurried => 4.0 / 60.0
    :uneven => [F32(1.0 / 240.0), 1.0 / 144.0, F32(viewer.float()) * 0.1, 0.1][viewer.below(4)]
  }
}

test "every bird learns, feeds and recruits by the rules, whatever the viewer does" {
  set_time_limit(5m)
  audit_days(each(1..=4), :longest, 5)
}

test "the rules hold at the page's own paces, steady, hurried and uneven" {
  set_time_limit(5m)
  (seed, pace, days) = each((5, Pace.steady, 3), (6, Pace.hurried, 4), (7, Pace.uneven, 4))
  audit_days(seed, pace, days)
}

fn audit_days(seed: Int, pace: Pace, days: Int) {
  var world = World.new(seed), viewer = random.new(seed + 100), tally = Tally {}
  var meddles_at = 0.0
  while world.habitat.day.number <= days {
    if world.time >= meddles_at {
      meddle(edit world, edit viewer)
      meddles_at += 15.0
    }

    before = copy world
    world.advance(step_length(pace, edit viewer))
    audit_step(before, world, edit tally)
  }

  expect tally.seen > 10
    and tally.followed > 100
    and tally.recruited > 3
    and tally.past_guards > 100
}

fn audit_step(before: World, world: World, edit tally: Tally) {
  for raven in world.ravens { audit_errand(raven, world) }
  for id, carcass in world.habitat.shore.carcasses {
    food = carcass.feast.food
    expect food.eaten + food.caches.size + food.remaining == carcass.species.portions
    earlier = before.habitat.shore.carcasses.get(id) else continue
    audit_knowledge(before, earlier, carcass, edit tally)
    audit_feeding(before, earlier, carcass, edit tally)
  }

  // A carcass only leaves the books once all of it has been eaten.
  for id, earlier in before.habitat.shore.carcasses {
    expect world.habitat.shore.carcasses.has(id)
      or earlier.feast.food.eaten == earlier.species.portions
  }
}

fn meddle(edit world: World, edit viewer: Rng) {
  at = vec2(F32(viewer.between(-200, 1800)), F32(viewer.between(300, 800)))
  match viewer.below(5) {
    0 => world.brush_fog(:thicken, at, at + vec2(200, 30))
    1 => world.brush_fog(:clear, at, at + vec2(500, 0))
    else => world.strand(Species.all[viewer.below(5)], at.x)
  }
}

// A bird only makes for a carcass that it knows, and only calls if it was kept from feeding.
fn audit_errand(raven: Raven, world: World) {
  expect -60 < raven.body.at.x < 1660 and 200 < raven.body.at.y < 850
  (:approaching(id) | :attending(id) | :displaying(id)) = raven.errand else return
  feast = world.habitat.shore.carcasses.get(id)?.feast else return
  expect feast.knowledge.has(raven.id)
  if raven.errand is :displaying(_) { expect feast.receptions[raven.id] is :kept_off }
}

fn audit_knowledge(before: World, earlier: Carcass, carcass: Carcass, edit tally: Tally) {
  for raven in before.ravens {
    (was, now) =
      (earlier.feast.knowledge.sources[raven.id], carcass.feast.knowledge.sources[raven.id])
    if was == now { continue }
    expect was is :unaware
    gap = (raven.body.at - carcass.at).length() - carcass.species.length / 2
    if now is :followed(leader, _) {
      expect raven.errand == :following(leader) and earlier.feast.knowledge.has(leader)
      expect gap < 140
      tally.followed += 1
    } else {
      is_fogbound = fog.thickness(before.habitat.fog.cells, raven.body.at) >= 1
      expect gap < carcass.species.seen_from * (if is_fogbound { 0.21 } else { 1 })
      tally.seen += 1
    }
  }
}

fn audit_feeding(before: World, earlier: Carcass, carcass: Carcass, edit tally: Tally) {
  present = before.ravens.filter(raven => raven.errand == :attending(carcass.id))
  guards = present.count(raven => raven.id < resident_count)
  is_barred = guards > 0 and present.size - guards < carcass.territory().quorum
  expect earlier.feast.food.remaining - carcass.feast.food.remaining
    <= (if is_barred { guards } else { present.size })
  if guards > 0 and not is_barred {
    tally.past_guards += earlier.feast.food.remaining - carcass.feast.food.remaining
  }

  for id in resident_count..raven_count {
    if carcass.feast.receptions[id] != earlier.feast.receptions[id] {
      expect present.any(raven => raven.id == id)
      expect (carcass.feast.receptions[id] is :kept_off) == is_barred
    }

    if carcass.feast.is_recruiting[id] and not earlier.feast.is_recruiting[id] {
      expect is_barred
      tally.recruited += 1
    }
  }
}
