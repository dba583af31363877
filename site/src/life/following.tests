import ./rehearsal { Rehearsal }

const leader = 20

test "a follower that's cut off by a wall between it and its leader is noted as lost in the fog" {
  var scene = Rehearsal.new()
  id = scene.strand(:seal, x: 300)
  var habitat = take scene.habitat, raven = Raven.new(21)
  habitat.glimpses[leader] = Glimpse { at: vec2(400, 500), bound_for: id, has_arrived: false }
  habitat.fog.brush(:thicken, vec2(550, 300), vec2(550, 700))
  raven.body.at = vec2(700, 500)
  raven.begin(:following(leader, id))

  expect follow(edit raven, leader, id, edit habitat, 0.1)
  expect habitat.shore.carcasses[id].followers_lost_on == habitat.day.number
}
