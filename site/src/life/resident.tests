import random
import ../rules/census { raven_count }
import ./audit/sight
import ./carcass { Species }

// The High Cliff pair has the shore from 400 to 800.
const owner = 2

fn empty_coast() -> Habitat {
  Habitat {
    rng: random.new(1),
    glimpses: List.filled_by(raven_count, id => Raven.new(id).glimpse()),
  }
}

fn strand(edit habitat: Habitat, species: Species, x: F32, is_known: Bool) -> Int {
  id = habitat.shore.strand(species, x) else panic("nothing was stranded")
  if is_known { habitat.shore.carcasses[id].feast.see(owner) }
  id
}

test "a pair guards the largest carcass that it knows of on its own shore" {
  var habitat = empty_coast()
  _ = strand(edit habitat, :whale, 200, true)
  _ = strand(edit habitat, :orca, 790, false)
  expect choose_errand(Raven.new(owner), edit habitat) is :searching(_)

  _ = strand(edit habitat, :seal, 410, true)
  walrus = strand(edit habitat, :walrus, 530, true)
  _ = strand(edit habitat, :fish, 640, true)
  expect choose_errand(Raven.new(owner), edit habitat) == :approaching(walrus)
}

test "a pair patrols its own shore, but not in fog" {
  var habitat = empty_coast()
  expect choose_errand(Raven.new(owner), edit habitat) is :searching(goal) and 400 <= goal.x <= 800

  habitat.fog.brush(:thicken, vec2(400, 640), vec2(800, 640))
  expect choose_errand(Raven.new(owner), edit habitat) == :resting(Raven.new(owner).home)
}

test "a pair won't set out through a bank that's short of halfway" {
  var habitat = empty_coast(), raven = Raven.new(owner)
  raven.body.at = coast.tideline(795)
  habitat.fog.brush(:thicken, coast.tideline(730), coast.tideline(730))
  expect choose_errand(raven, edit habitat) == :resting(raven.home)
}

test "a pair patrols exactly when its whole way is clear, wherever fog is tapped" (seed: u16) {
  var viewer = random.new(seed), raven = Raven.new(owner)
  for _ in 0..20 {
    var clear = Habitat { ..empty_coast(), rng: random.new(viewer.below(1000)) }
    var foggy = copy clear
    tap = vec2(F32(viewer.between(300, 900)), F32(viewer.between(480, 760)))
    foggy.fog.brush(:thicken, tap, tap)
    raven.body.at = coast.tideline(F32(viewer.between(400, 800)))

    :searching(goal) = choose_errand(raven, edit clear) else panic("it stayed home in clear air")
    errand = choose_errand(raven, edit foggy)
    (wisp, bank) = sight.fog_along(foggy.fog, raven.body.at, goal)
    if wisp < 0.499 { expect errand == :searching(goal) }
    if bank > 0.501 { expect errand == :resting(raven.home) }
  }
}
