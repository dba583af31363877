import ../rules/companies { alone }
import ./rehearsal { Rehearsal }

const finder = 20
const listener = 21
const orca = 1
const seal = 2

// The finder has fed in secret at an orca, was kept off a seal, and has won over a listener.
fn evening_after_a_call() -> Rehearsal {
  var scene = Rehearsal.of(:orca)
  scene.strand(:seal)
  scene.feed(finder, alone, at: orca)
  scene.keep_off(finder, at: seal)
  scene.ravens[listener].plan = :follow(finder, seal)
  scene
}

test "a recruiter leads its follower to where it was kept off, and not to its secret" {
  var scene = evening_after_a_call()
  scene.plan_the_morning()
  ravens = scene.ravens
  expect ravens[finder].plan == :lead(seal) and ravens[listener].plan == :follow(finder, seal)
  expect ravens[listener].rises_at > ravens[finder].rises_at
}

test "a caller's crowd is let go if another carcass has more meat by dawn, unless it has promised" {
  has_promised = each(false, true)
  var scene = evening_after_a_call()
  whale = scene.strand(:whale)
  scene.keep_off(finder, at: whale)
  if has_promised { scene.ravens[finder].plan = :promised(seal) }

  scene.plan_the_morning()
  ravens = scene.ravens
  expect ravens[finder].plan == :lead(if has_promised { seal } else { whale })
  expect ravens[listener].plan == if has_promised { Plan.follow(finder, seal) } else { Plan.wander }
}

test "a recruiter loses its follower if the pair finishes the carcass after the call" {
  var scene = evening_after_a_call()
  while scene.habitat.shore.has_meat(seal) { scene.feed(4, alone, at: seal) }

  scene.plan_the_morning()
  ravens = scene.ravens
  expect ravens[finder].plan == :slip_away(orca) and ravens[listener].plan == :wander
  expect ravens[listener].rises_at > day.sunrise
}
