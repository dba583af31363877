// One raven's portrait, in words: what it's doing, what it knows, and how it learned that.
import ../life/carcass { Carcass, Tint }
import ../life/names { name_of }
import ../life/raven { Raven }
import ../life/shore { Shore }
import ../life/territory { Territory }
import ../rules/census { RavenId, is_resident }
import ../rules/feast { Urge }

// `is_call_waiting` is whether it's urged to call, but can't until it's kept off.
pub data Memory {
  key carcass: Int,
  animal: Text,
  tint: Tint,
  text: Text,
  urge: Urge?,
  is_call_waiting: Bool,
}

pub data Portrait { id: RavenId, name: Text, standing: Text, doing: Text, memories: List<Memory> }

pub fn Portrait.of(raven: Raven, shore: Shore) -> Portrait {
  kind = if is_resident(raven.id) { "{Territory.of(raven.id).label} resident" } else { "Youngster" }
  known = shore.carcasses.values()
    .filter(carcass => carcass.has_meat() and carcass.feast.knowledge.has(raven.id))
  Portrait {
    id: raven.id,
    name: name_of(raven.id),
    standing: if raven.is_hungry() { "{kind}, hungry" } else { "{kind}, fed" },
    doing: doing(raven, shore),
    memories: known.map(carcass => Memory.of(raven.id, carcass)),
  }
}

fn Memory.of(raven: RavenId, carcass: Carcass) -> Memory {
  urge = carcass.feast.urges[raven]
  Memory {
    carcass: carcass.id,
    animal: carcass.species.label,
    tint: carcass.tint,
    text: how_it_learned(raven, carcass) + how_it_fared(raven, carcass),
    urge,
    is_call_waiting: urge == :call and not carcass.feast.is_recruiting(raven),
  }
}

fn doing(raven: Raven, shore: Shore) -> Text {
  match raven.errand {
    :roosting => if raven.plan is :follow(leader, _) {
      "Roosting, and will follow {name_of(leader)}"
    } else {
      "Roosting"
    }
    :searching(_) => if is_resident(raven.id) {
      "Patrolling its shore"
    } else {
      "Searching the beach"
    }
    :resting(_) => if is_resident(raven.id) {
      "Waiting out the fog"
    } else {
      "Scratching for scraps"
    }
    :approaching(id) => "Making for the {animal(id, shore)}"
    :attending(id) => if is_resident(raven.id) {
      "Guarding the {animal(id, shore)}"
    } else {
      "At the {animal(id, shore)}"
    }
    :hiding(_) => "Hiding a portion"
    :digging(_, _) => "Going to dig up a portion"
    :following(leader, _) => "Following {name_of(leader)}, in hope"
    :homing => "Flying home"
    :displaying(id) => "Calling for help with the {animal(id, shore)}"
    :wheeling => "Answering a call"
  }
}

fn animal(id: Int, shore: Shore) -> Text { shore.carcasses.get(id)?.species.name else "bones" }

fn how_it_learned(raven: RavenId, carcass: Carcass) -> Text {
  knowledge = carcass.feast.knowledge
  :followed(leader, _) =
    knowledge.sources[raven] else return "Saw the {carcass.species.name} for itself."
  discoverer = knowledge.discoverer(raven) else panic("a follower's news always has a discoverer")
  origin = if discoverer == leader { "" } else { ", which {name_of(discoverer)} found" }
  "Followed {name_of(leader)} to the {carcass.species.name}{origin}."
}

fn how_it_fared(raven: RavenId, carcass: Carcass) -> Str {
  if is_resident(raven) { return "" }
  match carcass.feast.receptions[raven] {
    :untried => ""
    :kept_off => if carcass.feast.is_recruiting(raven) {
      " Was kept off, so it's recruiting."
    } else {
      " Was kept off, but won't share."
    }
    :fed_quietly if carcass.feast.is_secret_of(raven) => " Fed, and keeps it secret."
    :fed_quietly => " Fed, but it's no secret."
    :fed_in_crowd => " Fed in the crowd."
  }
}
