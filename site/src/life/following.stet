// A hopeful bird goes after one that seems to know where it's going. It steers by that bird alone.
import shading { vec2 }
import ../rules/census { RavenId, raven_count }
import ./habitat { Habitat }
import ./raven { Errand, Glimpse, Raven }
import ./senses

// Returns true if it has given up, because its leader has turned aside or gone out of sight.
pub fn follow(
  edit raven: Raven,
  leader: RavenId,
  id: Int,
  edit habitat: Habitat,
  seconds: F32,
) -> Bool {
  // However long it has followed, it only goes on while it can see its leader making the same trip.
  claim if not result and raven.errand is :following(_, _) {
    senses.can_see_bird(old raven, leader, old habitat)
      and (old habitat).glimpses[leader].bound_for == id
  }

  seen = habitat.glimpses[leader]
  if seen.bound_for != id { return true }
  is_in_sight = senses.can_see_bird(raven, leader, habitat)
  edit carcass = habitat.shore.carcasses.get(id) else return true
  if carcass.feast.knowledge.has(raven.id) {
    raven.begin(:approaching(id))
  } else if is_in_sight {
    keep_in_line(edit raven, seen, seconds)
  } else {
    is_lost_in_fog = raven.body.distance_to(seen.at) < senses.bird_seen_from
    if is_lost_in_fog { carcass.followers_lost_on = habitat.day.number }
    return true
  }

  false
}

// Each keeps its own lane and its own distance behind the leader, which strings a crowd out.
fn keep_in_line(edit raven: Raven, leader: Glimpse, seconds: F32) {
  distance = raven.body.distance_to(leader.at)
  lag = if leader.has_arrived { 0 } else { 20 + raven.quirk(:lag) * 210 }
  lane =
    vec2(raven.quirk(:lane_across) - 0.5, raven.quirk(:lane_along) - 0.5) * min(distance * 0.5, 30)
  haste = (1 + (distance - lag) / 200).clamp(0.65, 1.25)
  raven.body.cruise_toward(leader.at + lane, seconds, haste: haste)
}

// Sets off after another bird, if that one is in sight and is making for a carcass. It won't be the
// leader that this bird has just given up on, which may have turned to a secret.
pub fn tail(raven: Raven, other: RavenId, habitat: Habitat) -> Errand? {
  claim if result is some(errand) {
    habitat.glimpses[other].bound_for is some(id)
      and errand == :following(other, id)
      and senses.can_see_bird(raven, other, habitat)
  }

  seen = habitat.glimpses[other]
  id = try seen.bound_for
  is_given_up = raven.errand is :following(leader, _) and leader == other
  if other == raven.id or seen.has_arrived or is_given_up { return none }
  if senses.can_see_bird(raven, other, habitat) { :following(other, id) } else { none }
}

pub fn tail_a_passerby(raven: Raven, edit habitat: Habitat) -> Errand? {
  for _ in 0..3 {
    other = habitat.rng.below(raven_count)
    is_near = raven.body.distance_to(habitat.glimpses[other].at) < 170
    if is_near and tail(raven, other, habitat) is some(errand) { return errand }
  }

  none
}
