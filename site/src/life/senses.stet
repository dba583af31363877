// What a raven notices. Nothing else tells a bird of a carcass.
import ../rules/census { RavenId }
import ../rules/feast { Feast }
import ../rules/knowledge { Source }
import ./carcass { Carcass }
import ./conduct
import ./fog { Fog }
import ./habitat { Habitat }
import ./raven { Glimpse, Raven }

// In clear air, one raven can keep its eye on another from this far away.
pub const bird_seen_from: F32 = 440

// Returns true if the bird has just learned of a carcass.
pub fn look_around(raven: Raven, edit habitat: Habitat) -> Bool {
  // A bird only sees for itself, and only a carcass that was just found to be in its sight.
  claim before Feast.see(_, seer) { seer == raven.id and last is_in_sight returned true }

  // It only learns from the bird that it's following.
  claim before Feast.follow(_, learner, leader) {
    learner == raven.id and raven.errand is :following(ahead, _) and ahead == leader
  }

  claim every id, carcass in habitat.shore.carcasses {
    (old habitat).shore.carcasses.get(id) is some(earlier)
      and (earlier.feast.knowledge.has(raven.id)
        or could_learn(raven, earlier, carcass.feast.knowledge.sources[raven.id], old habitat))
  }

  claim conduct.differs_only_for(raven.id, old habitat.shore, habitat.shore)
  claim conduct.keeps_word_out(old habitat.shore, habitat.shore)
  claim if conduct.is_in_order(old habitat.shore) { conduct.is_in_order(habitat.shore) }
  claim if conduct.keeps_the_rules(raven, old habitat.shore) {
    conduct.keeps_the_rules(raven, habitat.shore)
  }

  if raven.errand is :roosting { return false }

  var has_news = false
  for _, edit carcass in habitat.shore.carcasses {
    if carcass.feast.knowledge.has(raven.id) { continue }
    is_seen = is_in_sight(raven, carcass, habitat.fog)
    if raven.errand is :following(leader, id)
        and id == carcass.id
        and habitat.glimpses[leader].bound_for == id {
      if is_seen or has_caught_up(raven, habitat.glimpses[leader]) {
        carcass.feast.follow(raven.id, leader)
      }
    } else if is_seen {
      carcass.feast.see(raven.id)
    }

    has_news = has_news or carcass.feast.knowledge.has(raven.id)
  }

  has_news
}

// What a bird learns is about the very carcass that's in sight, or that it set out for and its
// leader is still bound for.
spec fn could_learn(raven: Raven, carcass: Carcass, source: Source, habitat: Habitat) -> Bool {
  match source {
    :unaware => true
    :saw => is_in_sight(raven, carcass, habitat.fog)
    :followed(leader, _) => raven.errand == :following(leader, carcass.id)
      and leader < habitat.glimpses.size
      and habitat.glimpses[leader].bound_for == carcass.id
      and (is_in_sight(raven, carcass, habitat.fog)
        or has_caught_up(raven, habitat.glimpses[leader]))
  }
}

fn is_in_sight(raven: Raven, carcass: Carcass, fog: Fog) -> Bool {
  carcass.is_ashore()
    and carcass.has_meat()
    and fog.lets_see(raven.body.at, carcass.nearest_part(raven.body.at), carcass.species.seen_from)
}

// A leader that stands waiting beside a carcass shows it to a follower that has come right up to
// it.
fn has_caught_up(raven: Raven, leader: Glimpse) -> Bool {
  leader.has_arrived and raven.body.distance_to(leader.at) < 25
}

pub fn can_see_bird(raven: Raven, other: RavenId, habitat: Habitat) -> Bool {
  habitat.fog.lets_see(raven.body.at, habitat.glimpses[other].at, bird_seen_from)
}
