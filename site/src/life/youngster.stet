// How a young raven chooses what to do next.
import math { tau }
import shading { Vec2, direction, vec2 }
import ./coast
import ./following
import ./habitat { Habitat }
import ./raven { Errand, Raven }
import ./roost { Perch }

// The patches of open snow where youngsters scratch about in small parties.
const haunts: List<Vec2> = [
  vec2(90, 392), vec2(290, 345), vec2(420, 290), vec2(470, 378), vec2(250, 522),
  vec2(560, 478), vec2(830, 476), vec2(1030, 322), vec2(1040, 500), vec2(1290, 318),
  vec2(1330, 520), vec2(1010, 410),
]

pub fn choose_errand(raven: Raven, edit habitat: Habitat) -> Errand {
  is_stocking_up = raven.errand is :hiding(_) and habitat.roll() < 0.75
  if (raven.is_hungry() or is_stocking_up) and raven.wariness == 0 {
    // A recruiter doesn't go back until it has its crowd.
    meal = habitat.shore.known_to(raven.id, carcass => not carcass.feast.is_recruiting(raven.id))
    if meal is some(id) { return :approaching(id) }
    if following.tail_a_passerby(raven, edit habitat) is some(errand) { return errand }
  }

  x = if raven.errand is :searching(_) {
    raven.body.at.x + habitat.roll(-260, 260)
  } else {
    habitat.roll(0, coast.width)
  }

  beach = coast.tideline(x.clamp(30, coast.width - 30))
  if habitat.roll() < daring(raven, beach, habitat) { return :searching(beach) }
  :resting(Perch { at: nearby_haunt(raven, edit habitat) })
}

// The chance that it searches this part of the beach. Few dare, since the beach belongs to the
// residents, but fog gives them cover, and one that has started may go on.
fn daring(raven: Raven, beach: Vec2, habitat: Habitat) -> F32 {
  if raven.errand is :searching(_) { return 0.5 }
  if habitat.fog.is_thick_at(beach) { 0.12 } else { 0.03 }
}

// It takes the nearer of two, except that in the morning any will do.
fn nearby_haunt(raven: Raven, edit habitat: Habitat) -> Vec2 {
  (one, other) = (haunts[habitat.rng.below(haunts.size)], haunts[habitat.rng.below(haunts.size)])
  is_one_nearer = raven.body.distance_to(one) < raven.body.distance_to(other)
  haunt = if is_one_nearer or raven.errand is :roosting { one } else { other }
  haunt + direction(habitat.roll(0, tau)) * vec2(62, 22) * habitat.roll().sqrt()
}
