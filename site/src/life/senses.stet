// What a raven notices. Nothing else tells a bird of a carcass.
import ./carcass { Carcass }
import ./habitat { Habitat }
import ./raven { Raven }

// Returns true if the bird has just learned of a carcass.
pub fn look_around(raven: Raven, edit habitat: Habitat) -> Bool {
  if raven.errand is :roosting { return false }

  var has_news = false
  for _, edit carcass in habitat.shore.carcasses {
    if carcass.feast.knowledge.has(raven.id) or not is_in_sight(raven, carcass) { continue }
    carcass.feast.see(raven.id)
    has_news = true
  }

  has_news
}

fn is_in_sight(raven: Raven, carcass: Carcass) -> Bool {
  carcass.is_ashore()
    and carcass.has_meat()
    and raven.body.distance_to(carcass.at) < carcass.species.seen_from
}
