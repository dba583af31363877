// A hopeful bird goes after one that seems to know where it's going. It steers by that bird alone.
import shading { vec2 }
import ../rules/census { RavenId, raven_count }
import ./habitat { Habitat }
import ./raven { Errand, Raven }
import ./senses

// Returns true if it has given up, because its leader has turned aside or gone out of sight.
pub fn follow(edit raven: Raven, leader: RavenId, habitat: Habitat, seconds: F32) -> Bool {
  seen = habitat.glimpses[leader]
  id = seen.bound_for else return true
  if not senses.can_see_bird(raven, leader, habitat) { return true }

  // Each keeps to its own lane, and hurries if it's falling behind.
  distance = raven.body.distance_to(seen.at)
  lane = vec2(raven.quirk(5) - 0.5, raven.quirk(6) - 0.5) * min(distance * 0.5, 30)
  raven.body.cruise_toward(seen.at + lane, seconds, haste: (0.9 + distance / 900).clamp(0.9, 1.2))
  if habitat.shore.carcasses.get(id)?.feast.knowledge.has(raven.id) == true {
    raven.begin(:approaching(id))
  }

  false
}

// Sets off after another bird, if that one is in sight and is making for a carcass.
pub fn tail(raven: Raven, other: RavenId, habitat: Habitat) -> Errand? {
  seen = habitat.glimpses[other]
  if other == raven.id or seen.bound_for is none or seen.has_arrived { return none }
  if senses.can_see_bird(raven, other, habitat) { :following(other) } else { none }
}

pub fn tail_a_passerby(raven: Raven, edit habitat: Habitat) -> Errand? {
  for _ in 0..3 {
    other = habitat.rng.below(raven_count)
    is_near = raven.body.distance_to(habitat.glimpses[other].at) < 170
    if is_near and tail(raven, other, habitat) is some(errand) { return errand }
  }

  none
}
