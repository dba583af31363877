// The life of a call for help, from dusk to first light.
//
// It starts when a recruiter is home in time (`start`), and wins followers while it lasts. It ends
// in one of three ways:
// - it runs its course (`is_over`), and the caller leads its crowd out at dawn;
// - its carcass is picked clean, or a press stops its caller from recruiting (`end_if_lapsed`);
// - its caller chooses another carcass at first light (`is_let_down`).
import shading { direction, vec2 }
import ../rules/census { RavenId, raven_count, resident_count }
import ./coast
import ./conduct
import ./day { Day }
import ./habitat { Habitat }
import ./raven { Raven }
import ./recruiting
import ./roost { Perch }
import ./shore { Shore }

// No call starts from this hour on, and the rest die down.
const closing_time: F32 = day.nightfall + 1

const recruits_per_second: F32 = 6

// The carcass that this bird wants help with. One that it's urged to call for comes first.
fn cause_of(raven: RavenId, shore: Shore) -> Int? {
  urged = shore.known_to(
    raven,
    carcass => carcass.feast.urges[raven] == :call and carcass.feast.is_recruiting(raven),
  )
  if urged is some(id) { return id }
  shore.known_to(raven, carcass => carcass.feast.is_recruiting(raven))
}

// This is for a bird that's at the roost. Returns false if it has nothing to call for, or is too
// late.
pub fn start(edit raven: Raven, habitat: Habitat) -> Bool {
  if habitat.day.hour >= closing_time { return false }
  cause = cause_of(raven.id, habitat.shore) else return false
  raven.begin(:displaying(cause))
  true
}

// Whether a caller, or a bird that it has won, is ready to go to its perch.
pub fn is_over(raven: Raven, now: Day) -> Bool {
  now.hour > closing_time + raven.quirk(:lateness) * 2
}

// This is asked of every bird, after every step and press. The caller stops, and the birds that it
// won over go their own way.
pub fn end_if_lapsed(edit raven: Raven, habitat: Habitat) {
  // A bird that has no part in such a call is left alone, and the most that one does is fly home.
  claim identical(raven, old raven) or is_in_a_lost_cause(old raven, habitat.shore)
  claim raven.id == old raven.id
    and (identical(raven.errand, old raven.errand) or raven.errand is :homing)

  // From dusk on, one that was waiting to follow it drops that plan.
  claim if habitat.day.hour >= day.homing_time
      and (old raven.plan) is :follow(caller, id)
      and not can_go_on(caller, id, habitat.shore) {
    raven.plan is :wander
  }

  if raven.errand is :displaying(id) and has_lapsed(raven.id, id, habitat.shore) {
    raven.begin(:homing)
  }

  // Until dusk the birds' plans are this morning's, which stand.
  if habitat.day.is_for_foraging() { return }
  is_in_vain = match raven.plan {
    :promised(id) => has_lapsed(raven.id, id, habitat.shore)
    :follow(caller, id) => has_lapsed(caller, id, habitat.shore)
    else => false
  }

  if is_in_vain { raven.go_its_own_way() }
}

fn has_lapsed(caller: RavenId, id: Int, shore: Shore) -> Bool {
  carcass = shore.carcasses.get(id) else return true
  not carcass.has_meat() or not carcass.feast.is_recruiting(caller)
}

spec fn is_in_a_lost_cause(raven: Raven, shore: Shore) -> Bool {
  (raven.errand is :displaying(id) and not can_go_on(raven.id, id, shore))
    or (raven.plan is :promised(id) and not can_go_on(raven.id, id, shore))
    or (raven.plan is :follow(caller, id) and not can_go_on(caller, id, shore))
}

spec fn can_go_on(caller: RavenId, id: Int, shore: Shore) -> Bool {
  conduct.has_meat(id, shore) and shore.carcasses[id].feast.is_recruiting(caller)
}

// A caller chooses afresh at first light, when another of its carcasses may have more meat, unless
// it has promised.
pub fn cause_at_dawn(raven: Raven, shore: Shore) -> Int? {
  promised = shore.known_to(
    raven.id,
    carcass => raven.plan == :promised(carcass.id) and carcass.feast.is_recruiting(raven.id),
  )
  if promised is some(id) { return id }
  cause_of(raven.id, shore)
}

// Whether a bird was won over last night, by a caller whose plan for this morning is another.
pub fn is_let_down(raven: Raven, flock: [Raven]) -> Bool {
  raven.plan is :follow(caller, cause) and flock[caller].plan != :lead(cause)
}

// What the birds do at once, when the viewer has changed one's mind about a carcass. The rest
// follows from the books, as it does for any recruiter.
pub fn heed_press(edit ravens: List<Raven>, swayed: RavenId, id: Int, habitat: Habitat) {
  proved require ravens.size == raven_count and every k, raven in ravens { raven.id == k }
  proved require conduct.is_in_order(habitat.shore) and habitat.shore.carcasses.has(id)

  // All that the press can have put wrong is this bird's call.
  proved require every raven in ravens {
    conduct.keeps_the_rules(raven, habitat.shore)
      or (raven.id == swayed
        and raven.errand == :displaying(id)
        and conduct.may_plan(raven, habitat.shore))
  }

  claim ravens.size == raven_count and every k, raven in ravens { raven.id == k }
  claim every raven in ravens { conduct.keeps_the_rules(raven, habitat.shore) }
  claim every raven in ravens {
    if raven.errand is :displaying(cause) { conduct.has_meat(cause, habitat.shore) }
  }

  claim if habitat.day.is_for_foraging() {
    every k, raven in ravens { raven.plan == old ravens[k].plan }
  } else if not habitat.shore.carcasses[id].feast.is_recruiting(swayed) {
    every raven in ravens { raven.plan != :follow(swayed, id) }
  }

  for edit raven in ravens { end_if_lapsed(edit raven, habitat) }
  if not habitat.day.is_for_foraging() { keep_or_start_a_call(edit ravens, swayed, habitat) }
}

// A call for one carcass isn't undone by a press about another, so it's promised for the morning. A
// recruiter with no call would start one as it came home, so one that's home has to be roused.
fn keep_or_start_a_call(edit ravens: List<Raven>, swayed: RavenId, habitat: Habitat) {
  called_for = habitat.shore.known_to(swayed, carcass => is_calling(ravens, swayed, carcass.id))
  edit raven = ravens[swayed]
  if called_for is some(cause) {
    raven.plan = :promised(cause)
    return
  }

  is_roused = raven.errand is :roosting | :wheeling and start(edit raven, habitat)
  if is_roused or raven.plan is :promised(_) { raven.plan = :wander }
}

// Whether it's calling now, or has a crowd waiting for the morning.
fn is_calling(ravens: [Raven], caller: RavenId, id: Int) -> Bool {
  ravens[caller].errand == :displaying(id) or ravens.any(raven => raven.plan == :follow(caller, id))
}

// Recruiters and the birds they've won over wheel above the trees, the recruiters highest.
pub fn wheel(edit raven: Raven, seconds: F32) {
  is_leading = raven.errand is :displaying(_)
  radius = if is_leading {
    55 + raven.quirk(:lane_across) * 30
  } else {
    70 + raven.quirk(:lane_across) * 110
  }

  squash = vec2(1, 0.32)
  outward = ((raven.body.at - coast.roost) / squash).normalize_or_zero()
  ahead = coast.roost + outward.rotate(direction(0.7)) * squash * radius
  height = if is_leading { 185 } else { 75 + radius * 0.25 + raven.quirk(:lane_along) * 55 }
  raven.body.fly_toward(Perch { at: ahead, height }, 64, seconds)
}

pub fn win_followers(edit ravens: List<Raven>, edit habitat: Habitat, seconds: F32) {
  // A bird is only ever won over by one that's calling, and then all it does is join the wheel.
  claim ravens.size == old ravens.size
  claim every id, now in ravens { is_left_or_won(old ravens[id], now, old ravens) }
  claim identical(habitat, Habitat { ..old habitat, rng: habitat.rng })

  for leader in resident_count..raven_count {
    :displaying(id) = ravens[leader].errand else continue
    if habitat.roll() > recruits_per_second * seconds { continue }
    wanted = 13 + (ravens[leader].quirk(:charm) * 12).to_int_clamped(0, 12)
    if ravens.count(raven => raven.plan == :follow(leader, id)) >= wanted { continue }
    edit listener = ravens[habitat.rng.between(resident_count, raven_count - 1)]
    if will_listen(listener, id, habitat.shore) {
      listener.plan = :follow(leader, id)
      listener.begin(:wheeling)
    }
  }
}

spec fn is_left_or_won(was: Raven, now: Raven, flock: [Raven]) -> Bool {
  if now.plan == was.plan { return identical(now, was) }
  now.id == was.id
    and was.errand is :roosting | :homing
    and now.errand is :wheeling
    and now.plan is :follow(caller, cause)
    and caller < flock.size
    and flock[caller].errand == :displaying(cause)
}

fn will_listen(raven: Raven, id: Int, shore: Shore) -> Bool {
  is_at_roost = raven.errand is :roosting | :homing and raven.body.distance_to(coast.roost) < 220
  is_busy =
    cause_of(raven.id, shore) is not none or recruiting.secret_of(raven.id, shore) is not none
  knows_already = shore.carcasses.get(id)?.feast.knowledge.has(raven.id) == true
  is_at_roost and raven.plan is :wander and not is_busy and not knows_already
}
