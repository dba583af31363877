// The roost as a place to trade news: who calls for companions at dusk, and who follows whom at
// dawn.
import shading { direction, vec2 }
import ../rules/census { RavenId, is_resident, raven_count, resident_count }
import ./carcass { Carcass }
import ./coast
import ./conduct
import ./day
import ./habitat { Habitat }
import ./raven { Plan, Raven }
import ./roost { Perch }
import ./shore { Shore }

pub const display_ends: F32 = day.nightfall + 1
const recruits_per_second: F32 = 6

// A finder that's been kept off weighs the carcass against the crowd that it would have to share it
// with. Some birds are more grudging than others.
pub fn is_worth_sharing(raven: Raven, carcass: Carcass) -> Bool {
  F32(carcass.feast.food.remaining) >= F32(carcass.feast.quorum) * (1.5 + raven.quirk(:greed) * 6)
}

// The carcass that this bird wants help with. One that it's urged to call for comes first.
pub fn cause_of(raven: RavenId, shore: Shore) -> Int? {
  urged = shore.known_to(
    raven,
    carcass => carcass.feast.urges[raven] == :call and carcass.feast.is_recruiting(raven),
  )
  if urged is some(id) { return id }
  shore.known_to(raven, carcass => carcass.feast.is_recruiting(raven))
}

// A bird that was swayed after it began last night's call has promised to lead that crowd.
fn cause_at_dawn(raven: Raven, shore: Shore) -> Int? {
  promised = shore.known_to(
    raven.id,
    carcass => raven.plan == :lead(carcass.id) and carcass.feast.is_recruiting(raven.id),
  )
  if promised is some(id) { return id }
  cause_of(raven.id, shore)
}

// A carcass that this bird has fed at without a crowd, and that word isn't out of.
pub fn secret_of(raven: RavenId, shore: Shore) -> Int? {
  shore.known_to(raven, carcass => carcass.feast.is_secret_of(raven))
}

// Recruiters and the birds they've won over wheel above the trees, the recruiters highest.
pub fn wheel(edit raven: Raven, seconds: F32) {
  is_leading = raven.errand is :displaying(_)
  radius = if is_leading {
    55 + raven.quirk(:lane_across) * 30
  } else {
    70 + raven.quirk(:lane_across) * 110
  }

  squash = vec2(1, 0.32)
  outward = ((raven.body.at - coast.roost) / squash).normalize_or_zero()
  ahead = coast.roost + outward.rotate(direction(0.7)) * squash * radius
  height = if is_leading { 185 } else { 75 + radius * 0.25 + raven.quirk(:lane_along) * 55 }
  raven.body.fly_toward(Perch { at: ahead, height }, 64, seconds)
}

pub fn win_followers(edit ravens: List<Raven>, edit habitat: Habitat, seconds: F32) {
  // A bird is only ever won over by one that's calling, and then all it does is join the wheel.
  claim ravens.size == old ravens.size
  claim every id, now in ravens { is_left_or_won(old ravens[id], now, old ravens) }
  claim identical(habitat, Habitat { ..old habitat, rng: habitat.rng })

  for leader in resident_count..raven_count {
    :displaying(id) = ravens[leader].errand else continue
    if habitat.roll() > recruits_per_second * seconds { continue }
    wanted = 13 + (ravens[leader].quirk(:charm) * 12).to_int_clamped(0, 12)
    if ravens.count(raven => raven.plan == :follow(leader, id)) >= wanted { continue }
    edit listener = ravens[habitat.rng.between(resident_count, raven_count - 1)]
    if will_listen(listener, id, habitat.shore) {
      listener.plan = :follow(leader, id)
      listener.begin(:wheeling)
    }
  }
}

spec fn is_left_or_won(was: Raven, now: Raven, flock: [Raven]) -> Bool {
  if now.plan == was.plan { return identical(now, was) }
  now.id == was.id
    and was.errand is :roosting | :homing
    and now.errand is :wheeling
    and now.plan is :follow(caller, cause)
    and caller < flock.size
    and flock[caller].errand == :displaying(cause)
}

fn will_listen(raven: Raven, id: Int, shore: Shore) -> Bool {
  is_at_roost = raven.errand is :roosting | :homing and raven.body.distance_to(coast.roost) < 220
  is_busy = cause_of(raven.id, shore) is not none or secret_of(raven.id, shore) is not none
  knows_already = shore.carcasses.get(id)?.feast.knowledge.has(raven.id) == true
  is_at_roost and raven.plan is :wander and not is_busy and not knows_already
}

// A call ends with its carcass, and the birds that it won over go their own way.
pub fn give_up_on_bones(edit raven: Raven, habitat: Habitat) {
  if raven.errand is :displaying(id) and not habitat.shore.has_meat(id) { raven.begin(:homing) }

  // Until dusk the birds' plans are this morning's, which stand.
  if habitat.day.is_for_foraging() { return }
  if raven.plan is :lead(id) | :follow(_, id) and not habitat.shore.has_meat(id) {
    raven.go_its_own_way()
  }
}

// The birds that know of something decide first, since the rest time themselves by those.
pub fn plan_the_morning(edit ravens: List<Raven>, edit habitat: Habitat) {
  proved require ravens.size == raven_count and every id, raven in ravens { raven.id == id }
  proved require conduct.is_in_order(habitat.shore)
  proved require every raven in ravens { conduct.keeps_the_rules(raven, habitat.shore) }
  claim every raven in ravens { conduct.keeps_the_rules(raven, habitat.shore) }
  claim identical(habitat.shore, old habitat.shore)

  claim ravens.size == raven_count

  // No bird means to slip away to a carcass once word of it is out.
  claim every raven in ravens {
    if raven.plan is :slip_away(goal) { conduct.is_a_secret(raven.id, goal, habitat.shore) }
  }

  // No bird means to lead a crowd to what it's urged to keep quiet about.
  claim every raven in ravens {
    if raven.plan is :lead(goal) { not conduct.is_hushed(raven.id, goal, habitat.shore) }
  }

  // No youngster means to follow a bird that's slipping away to a secret.
  claim every id in resident_count..raven_count {
    if ravens[id].plan is :follow(leader, goal) {
      is_open_to_followers(ravens[leader], goal, habitat.shore)
    }
  }

  for at, edit raven in ravens {
    invariant every id in 0..at {
      if ravens[id].plan is :lead(goal) { is_open_to_followers(ravens[id], goal, habitat.shore) }
    }

    if raven.plan is not :follow(_, _) {
      (raven.plan, raven.rises_at) = own_plan(raven, edit habitat)
    }
  }

  for id in resident_count..raven_count {
    invariant every raven in ravens {
      if raven.plan is :lead(goal) { is_open_to_followers(raven, goal, habitat.shore) }
    }

    invariant every done in resident_count..id {
      if ravens[done].plan is :follow(leader, goal) {
        is_open_to_followers(ravens[leader], goal, habitat.shore)
      }
    }

    // If the carcass was picked clean after the call, the caller may be off to a secret instead.
    if ravens[id].plan is :follow(caller, cause) and ravens[caller].plan != :lead(cause) {
      (ravens[id].plan, ravens[id].rises_at) = own_plan(ravens[id], edit habitat)
    }

    if ravens[id].plan is :wander { ravens[id].plan = hopeful_plan(ravens, edit habitat) }
    if ravens[id].plan is :follow(leader, _) {
      ravens[id].rises_at = ravens[leader].rises_at + habitat.roll(0.15, 3.2)
    }
  }
}

spec fn is_open_to_followers(raven: Raven, id: Int, shore: Shore) -> Bool {
  (raven.plan == :lead(id) and conduct.fared_as(raven.id, id, :kept_off, shore))
    or (raven.plan == :revisit(id) and conduct.fared_as(raven.id, id, :fed_in_crowd, shore))
}

// A bird with a secret slips away in the dark, before anyone can follow it.
fn own_plan(raven: Raven, edit habitat: Habitat) -> (Plan, F32) {
  claim identical(habitat.shore, old habitat.shore) and result.0 is not :follow(_, _)
  claim if result.0 is :lead(id) { conduct.fared_as(raven.id, id, :kept_off, habitat.shore) }
  claim if result.0 is :lead(id) { not conduct.is_hushed(raven.id, id, habitat.shore) }
  claim if result.0 is :slip_away(id) { conduct.is_a_secret(raven.id, id, habitat.shore) }

  if is_resident(raven.id) { return (:wander, 1) }
  if cause_at_dawn(raven, habitat.shore) is some(id) {
    return (:lead(id), day.sunrise + habitat.roll(1, 2))
  }

  if secret_of(raven.id, habitat.shore) is some(id) { return (:slip_away(id), habitat.roll(0, 1)) }
  if habitat.shore.known_to(raven.id, _ => true) is some(id) {
    return (:revisit(id), day.sunrise + habitat.roll(1, 8))
  }

  (:wander, day.sunrise + habitat.roll(9, 17))
}

// A bird that knows of nothing looks over a few of its neighbors, for one that has fed in a crowd
// and has nothing to hide.
fn hopeful_plan(ravens: [Raven], edit habitat: Habitat) -> Plan {
  claim identical(habitat.shore, old habitat.shore) and result is :wander | :follow(_, _)
  claim if result is :follow(neighbor, id) {
    ravens[neighbor].plan == :revisit(id)
      and conduct.fared_as(neighbor, id, :fed_in_crowd, habitat.shore)
  }

  for _ in 0..3 {
    neighbor = habitat.rng.between(resident_count, raven_count - 1)
    :revisit(id) = ravens[neighbor].plan else continue
    if habitat.shore.carcasses.get(id)?.feast.receptions[neighbor] == :fed_in_crowd {
      return :follow(neighbor, id)
    }
  }

  :wander
}
