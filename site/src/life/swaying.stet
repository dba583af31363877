// What a bird does at once, when the viewer has changed its mind about a carcass. The rest follows
// from the books, as it does for any recruiter.
import ../rules/census { RavenId, raven_count }
import ./conduct
import ./habitat { Habitat }
import ./raven { Raven }
import ./recruiting

pub fn heed(edit ravens: List<Raven>, swayed: RavenId, id: Int, habitat: Habitat) {
  proved require ravens.size == raven_count and every k, raven in ravens { raven.id == k }
  proved require conduct.is_in_order(habitat.shore) and habitat.shore.carcasses.has(id)

  // All that the press can have put wrong is this bird's call.
  proved require every raven in ravens {
    conduct.keeps_the_rules(raven, habitat.shore)
      or (raven.id == swayed
        and raven.errand == :displaying(id)
        and conduct.may_plan(raven, habitat.shore))
  }

  claim ravens.size == raven_count and every k, raven in ravens { raven.id == k }
  claim every raven in ravens { conduct.keeps_the_rules(raven, habitat.shore) }
  claim if habitat.day.is_for_foraging() {
    every k, raven in ravens { raven.plan == old ravens[k].plan }
  } else if not habitat.shore.carcasses[id].feast.is_recruiting(swayed) {
    every raven in ravens { raven.plan != :follow(swayed, id) }
  }

  is_recruiting = habitat.shore.carcasses[id].feast.is_recruiting(swayed)
  if not is_recruiting and ravens[swayed].errand == :displaying(id) {
    ravens[swayed].begin(:homing)
  }

  // Until dusk the birds' plans are this morning's, which stand.
  if habitat.day.is_for_foraging() { return }
  if not is_recruiting { let_the_crowd_go(edit ravens, swayed, id) }

  // A call for one carcass isn't undone by a press about another, so it's promised for the morning.
  called_for = habitat.shore.known_to(swayed, carcass => is_calling(ravens, swayed, carcass.id))
  edit raven = ravens[swayed]
  if called_for is some(cause) {
    raven.plan = :lead(cause)
  } else {
    if raven.plan is :lead(_) { raven.plan = :wander }
    start_calling(edit raven, habitat)
  }
}

// Whether it's calling now, or has a crowd waiting for the morning.
fn is_calling(ravens: [Raven], caller: RavenId, id: Int) -> Bool {
  ravens[caller].errand == :displaying(id) or ravens.any(raven => raven.plan == :follow(caller, id))
}

// A recruiter starts its call as it comes home, so one that's home already has to be roused.
fn start_calling(edit raven: Raven, habitat: Habitat) {
  is_home = raven.errand is :roosting | :wheeling
  if not is_home or habitat.day.hour >= recruiting.display_ends { return }
  cause = recruiting.cause_of(raven.id, habitat.shore) else return
  raven.plan = :wander
  raven.begin(:displaying(cause))
}

fn let_the_crowd_go(edit ravens: List<Raven>, caller: RavenId, id: Int) {
  claim ravens.size == old ravens.size
  claim every k, now in ravens {
    if old ravens[k].plan == :follow(caller, id) {
      now.id == old ravens[k].id
        and now.plan is :wander
        and (identical(now.errand, old ravens[k].errand) or now.errand is :homing)
    } else {
      identical(now, old ravens[k])
    }
  }

  for edit raven in ravens {
    if raven.plan == :follow(caller, id) { raven.go_its_own_way() }
  }
}
