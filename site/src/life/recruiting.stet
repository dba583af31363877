// The roost as a place to trade news: who has something to share or to hide, and who follows whom
// at dawn. calling.stet has the calls at dusk.
import ../rules/census { RavenId, is_resident, raven_count, resident_count }
import ./calling
import ./carcass { Carcass }
import ./conduct
import ./day
import ./habitat { Habitat }
import ./raven { Plan, Raven }
import ./shore { Shore }

// A finder that's been kept off weighs the carcass against the crowd that it would have to share it
// with. Some birds are more grudging than others.
pub fn is_worth_sharing(raven: Raven, carcass: Carcass) -> Bool {
  F32(carcass.feast.food.remaining) >= F32(carcass.feast.quorum) * (1.5 + raven.quirk(:greed) * 6)
}

// A carcass that this bird has fed at without a crowd, and that word isn't out of.
pub fn secret_of(raven: RavenId, shore: Shore) -> Int? {
  shore.known_to(raven, carcass => carcass.feast.is_secret_of(raven))
}

// The birds that know of something decide first, since the rest time themselves by those.
pub fn plan_the_morning(edit ravens: List<Raven>, edit habitat: Habitat) {
  proved require ravens.size == raven_count and every id, raven in ravens { raven.id == id }
  proved require conduct.is_in_order(habitat.shore)
  proved require every raven in ravens { conduct.keeps_the_rules(raven, habitat.shore) }
  claim every raven in ravens { conduct.keeps_the_rules(raven, habitat.shore) }
  claim identical(habitat.shore, old habitat.shore)

  claim ravens.size == raven_count

  // No promise outlasts first light.
  claim every raven in ravens { raven.plan is not :promised(_) }

  // No bird means to slip away to a carcass once word of it is out.
  claim every raven in ravens {
    if raven.plan is :slip_away(goal) { conduct.is_a_secret(raven.id, goal, habitat.shore) }
  }

  // No bird means to lead a crowd to what it's urged to keep quiet about.
  claim every raven in ravens {
    if raven.plan is :lead(goal) { not conduct.is_hushed(raven.id, goal, habitat.shore) }
  }

  // No youngster means to follow a bird that's slipping away to a secret.
  claim every id in resident_count..raven_count {
    if ravens[id].plan is :follow(leader, goal) {
      is_open_to_followers(ravens[leader], goal, habitat.shore)
    }
  }

  for at, edit raven in ravens {
    invariant every id in 0..at {
      if ravens[id].plan is :lead(goal) { is_open_to_followers(ravens[id], goal, habitat.shore) }
    }

    if raven.plan is not :follow(_, _) {
      (raven.plan, raven.rises_at) = own_plan(raven, edit habitat)
    }
  }

  for id in resident_count..raven_count {
    invariant every raven in ravens {
      if raven.plan is :lead(goal) { is_open_to_followers(raven, goal, habitat.shore) }
    }

    invariant every done in resident_count..id {
      if ravens[done].plan is :follow(leader, goal) {
        is_open_to_followers(ravens[leader], goal, habitat.shore)
      }
    }

    if calling.is_let_down(ravens[id], ravens) {
      (ravens[id].plan, ravens[id].rises_at) = own_plan(ravens[id], edit habitat)
    }

    if ravens[id].plan is :wander { ravens[id].plan = hopeful_plan(ravens, edit habitat) }
    if ravens[id].plan is :follow(leader, _) {
      ravens[id].rises_at = ravens[leader].rises_at + habitat.roll(0.15, 3.2)
    }
  }
}

spec fn is_open_to_followers(raven: Raven, id: Int, shore: Shore) -> Bool {
  (raven.plan == :lead(id) and conduct.fared_as(raven.id, id, :kept_off, shore))
    or (raven.plan == :revisit(id) and conduct.fared_as(raven.id, id, :fed_in_crowd, shore))
}

// A bird with a secret slips away in the dark, before anyone can follow it.
fn own_plan(raven: Raven, edit habitat: Habitat) -> (Plan, F32) {
  claim identical(habitat.shore, old habitat.shore) and result.0 is not :follow(_, _)
  claim if result.0 is :lead(id) { conduct.fared_as(raven.id, id, :kept_off, habitat.shore) }
  claim if result.0 is :lead(id) { not conduct.is_hushed(raven.id, id, habitat.shore) }
  claim if result.0 is :slip_away(id) { conduct.is_a_secret(raven.id, id, habitat.shore) }

  if is_resident(raven.id) { return (:wander, 1) }
  if calling.cause_at_dawn(raven, habitat.shore) is some(id) {
    return (:lead(id), day.sunrise + habitat.roll(1, 2))
  }

  if secret_of(raven.id, habitat.shore) is some(id) { return (:slip_away(id), habitat.roll(0, 1)) }
  if habitat.shore.known_to(raven.id, _ => true) is some(id) {
    return (:revisit(id), day.sunrise + habitat.roll(1, 8))
  }

  (:wander, day.sunrise + habitat.roll(9, 17))
}

// A bird that knows of nothing looks over a few of its neighbors, for one that has fed in a crowd
// and has nothing to hide.
fn hopeful_plan(ravens: [Raven], edit habitat: Habitat) -> Plan {
  claim identical(habitat.shore, old habitat.shore) and result is :wander | :follow(_, _)
  claim if result is :follow(neighbor, id) {
    ravens[neighbor].plan == :revisit(id)
      and conduct.fared_as(neighbor, id, :fed_in_crowd, habitat.shore)
  }

  for _ in 0..3 {
    neighbor = habitat.rng.between(resident_count, raven_count - 1)
    :revisit(id) = ravens[neighbor].plan else continue
    if habitat.shore.carcasses.get(id)?.feast.receptions[neighbor] == :fed_in_crowd {
      return :follow(neighbor, id)
    }
  }

  :wander
}
