import random
import ./audit/sight
import ./rehearsal { Rehearsal }

// The High Cliff pair has the shore from 400 to 800.
const owner = 2

test "a pair guards the largest carcass that it knows of on its own shore" {
  var scene = Rehearsal.new()
  whale = scene.strand(:whale, x: 200)
  scene.see(owner, at: whale)
  scene.strand(:orca, x: 790)
  expect choose_errand(Raven.new(owner), edit scene.habitat) is :searching(_)

  seal = scene.strand(:seal, x: 410)
  walrus = scene.strand(:walrus, x: 530)
  fish = scene.strand(:fish, x: 640)
  for id in [seal, walrus, fish] { scene.see(owner, at: id) }
  expect choose_errand(Raven.new(owner), edit scene.habitat) == :approaching(walrus)
}

test "a pair patrols its own shore, but not in fog" {
  var habitat = Rehearsal.new().habitat
  expect choose_errand(Raven.new(owner), edit habitat) is :searching(goal) and 400 <= goal.x <= 800

  habitat.fog.brush(:thicken, vec2(400, 640), vec2(800, 640))
  expect choose_errand(Raven.new(owner), edit habitat) == :resting(Raven.new(owner).home)
}

test "a pair won't set out through a bank that's short of halfway" {
  var habitat = Rehearsal.new().habitat, raven = Raven.new(owner)
  raven.body.at = coast.tideline(795)
  habitat.fog.brush(:thicken, coast.tideline(730), coast.tideline(730))
  expect choose_errand(raven, edit habitat) == :resting(raven.home)
}

test "a pair patrols exactly when its whole way is clear, wherever fog is tapped" (seed: u16) {
  var viewer = random.new(seed), raven = Raven.new(owner)
  for _ in 0..20 {
    var clear = Habitat { ..Rehearsal.new().habitat, rng: random.new(viewer.below(1000)) }
    var foggy = copy clear
    tap = vec2(F32(viewer.between(300, 900)), F32(viewer.between(480, 760)))
    foggy.fog.brush(:thicken, tap, tap)
    raven.body.at = coast.tideline(F32(viewer.between(400, 800)))

    :searching(goal) = choose_errand(raven, edit clear) else panic("it stayed home in clear air")
    errand = choose_errand(raven, edit foggy)
    (wisp, bank) = sight.fog_along(foggy.fog, raven.body.at, goal)
    if wisp < 0.499 { expect errand == :searching(goal) }
    if bank > 0.501 { expect errand == :resting(raven.home) }
  }
}
