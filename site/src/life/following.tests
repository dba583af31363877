import random

const leader = 20

test "a follower that's cut off by a wall between it and its leader is noted as lost in the fog" {
  var habitat = Habitat { rng: random.new(1) }, raven = Raven.new(21)
  id = habitat.shore.strand(:seal, 300) else panic("nothing was stranded")
  habitat.glimpses = List.filled_by(raven_count, other => Raven.new(other).glimpse())
  habitat.glimpses[leader] = Glimpse { at: vec2(400, 500), bound_for: id, has_arrived: false }
  habitat.fog.brush(:thicken, vec2(550, 300), vec2(550, 700))
  raven.body.at = vec2(700, 500)
  raven.begin(:following(leader, id))

  expect follow(edit raven, leader, id, edit habitat, 0.1)
  expect habitat.shore.carcasses[id].followers_lost_on == habitat.day.number
}
