// What a bird does at once, when the viewer has changed its mind about a carcass. The rest follows
// from the books, as it does for any recruiter.
import ../rules/census { RavenId }
import ./habitat { Habitat }
import ./raven { Raven }

pub fn heed(edit ravens: List<Raven>, swayed: RavenId, id: Int, habitat: Habitat) {
  is_recruiting = habitat.shore.carcasses[id].feast.is_recruiting(swayed)
  if not is_recruiting and ravens[swayed].errand == :displaying(id) {
    ravens[swayed].begin(:homing)
  }

  // Until dusk the birds' plans are this morning's, which stand.
  if habitat.day.is_for_foraging() { return }
  if not is_recruiting { let_the_crowd_go(edit ravens, swayed, id) }
}

fn let_the_crowd_go(edit ravens: List<Raven>, caller: RavenId, id: Int) {
  for edit raven in ravens {
    if raven.plan != :follow(caller, id) { continue }
    raven.plan = :wander
    if raven.errand is :wheeling { raven.begin(:homing) }
  }
}
