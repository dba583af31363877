// Runs the world for days while a viewer meddles, and checks every step against the rules. The
// checks are in audit/. They work out the distances, the fog and the crowds for themselves, which
// is where the proofs stop.
import random { Rng }
import shading { Vec2, vec2 }
import ./audit/choices { Choices }
import ./audit/feeding
import ./audit/ignorance
import ./audit/knowing
import ./audit/portions
import ./audit/roost
import ./audit/secrets { Secrets }
import ./audit/step { Step, Tally }
import ./audit/stories
import ./audit/trips { Trips }
import ./carcass { Species }
import ./world { World }

// The page steps by a frame's length, or by four times that when it's hurried. `World.advance` cuts
// anything longer than 0.1 seconds into steps, which world.tests checks.
type Pace = longest | steady | hurried | uneven

fn step_length(pace: Pace, edit viewer: Rng) -> F32 {
  match pace {
    :longest => 0.1
    :steady => 1.0 / 60.0
    :hurried => 4.0 / 60.0
    :uneven => [F32(1.0 / 240.0), 1.0 / 144.0, F32(viewer.float()) * 0.1, 0.1][viewer.below(4)]
  }
}

test "every bird learns, feeds and recruits by the rules, whatever the viewer does" {
  set_time_limit(5m)
  seed = each(1..=4)
  tally = audit_five_days(seed, :longest, meddle)
  expect_a_busy_coast(tally)

  // It's rare for a leader to turn to another carcass while it has followers.
  if seed == 1 { expect tally.turned_aside > 0 }

  // With seed 3, no bird wakes with a quiet meal at a carcass that word is out of.
  if seed != 3 { expect tally.secrets_ended > 0 }
}

test "the rules hold at the page's own paces, steady, hurried and uneven" {
  set_time_limit(5m)
  (seed, pace) = each((5, Pace.steady), (6, Pace.hurried), (7, Pace.uneven))
  tally = audit_five_days(seed, pace, meddle)
  expect_a_busy_coast(tally)
  expect tally.secrets_ended > 0
}

test "the rules hold when the viewer aims fog at the carcasses and the streams" {
  set_time_limit(5m)
  (seed, pace) = each((8, Pace.longest), (9, Pace.hurried), (10, Pace.uneven))
  tally = audit_five_days(seed, pace, aim_fog)
  expect tally.hidden_by_fog > 100 and tally.lost_in_fog > 20 and tally.slipped_away > 0
}

// On a crowded shore the recruiters win nearly everyone, and few birds are left to hope.
test "the rules hold as one whale becomes common knowledge" {
  set_time_limit(5m)
  tally = audit_five_days(1, :longest, (edit world, edit _) => {
    if world.time == 0.0 { world.strand(:whale, 300) }
  })

  expect tally.hopeful > 20
}

test "the rules hold when the viewer sways the birds, by day and by night" {
  set_time_limit(5m)
  (seed, pace) = each((11, Pace.longest), (12, Pace.hurried), (13, Pace.uneven))
  tally = audit_five_days(seed, pace, meddle, sways: true)
  expect tally.followed > 100 and tally.past_guards > 100 and tally.won_over > 50
  expect tally.let_go > 20 and tally.called_when_urged > 100
}

fn expect_a_busy_coast(tally: Tally) {
  expect tally.seen > 10 and tally.followed > 100 and tally.kept_in_the_dark > 1000
  expect tally.recruited > 3 and tally.past_guards > 100
  expect tally.buried > 20 and tally.dug_up > 5
  expect tally.won_over > 50
}

// The viewer gets a turn every 15 seconds. One who sways the birds also presses every ten steps or
// so.
fn audit_five_days(
  seed: Int,
  pace: Pace,
  take_turn: fn(edit World, edit Rng),
  sways: Bool = false,
) -> Tally {
  var world = World.new(seed), viewer = random.new(seed + 100), tally = Tally {}
  var trips = Trips.new(), secrets = Secrets.new(), choices = Choices.new(), next_turn = 0.0
  while world.habitat.day.number <= 5 {
    if world.time >= next_turn {
      take_turn(edit world, edit viewer)
      next_turn += 15.0
    }

    if sways and viewer.below(10) == 0 { choices.press(edit world, edit viewer, edit tally) }

    before = copy world
    world.advance(step_length(pace, edit viewer))
    step = Step { before, after: world }
    knowing.audit(step, edit tally)
    ignorance.audit(step, edit tally)
    feeding.audit(step, edit tally)
    portions.audit(step, edit tally)
    roost.audit(step, edit tally)
    trips.audit(step, edit tally)
    secrets.audit(step, edit tally)
    choices.audit(step, edit tally)
    stories.audit(step)
    expect world.ravens.all(raven => -60 < raven.body.at.x < 1660 and 200 < raven.body.at.y < 850)
  }

  tally
}

fn meddle(edit world: World, edit viewer: Rng) {
  at = vec2(F32(viewer.between(-200, 1800)), F32(viewer.between(300, 800)))
  match viewer.below(5) {
    0 => world.brush_fog(:thicken, at, at + vec2(200, 30))
    1 => world.brush_fog(:clear, at, at + vec2(500, 0))
    else => world.strand(Species.all[viewer.below(5)], at.x)
  }
}

// Fog that's drawn at random seldom comes between a bird and what it's looking for.
fn aim_fog(edit world: World, edit viewer: Rng) {
  world.brush_fog(:clear, vec2(0, 470), vec2(1600, 470))
  meddle(edit world, edit viewer)

  // The edge of this bank falls somewhere on a carcass or near it.
  places = world.habitat.shore.carcasses.values().map(carcass => carcass.at)
  for at in viewer.sample(places, min(places.size, 1)) {
    edge = at + vec2(F32(viewer.between(-130, 130)), F32(viewer.between(-90, 0)))
    world.brush_fog(:thicken, edge, edge)
  }

  // And this wall comes down between a follower and its leader.
  follower = world.ravens
      .filter(raven => raven.errand is :following(_, _))
      .max_by(raven => raven.elapsed)
    else return
  :following(leader, _) = follower.errand else return
  between = follower.body.at.mix(world.ravens[leader].body.at, 0.5)
  world.brush_fog(:thicken, between - vec2(0, 60), between + vec2(0, 60))
}
