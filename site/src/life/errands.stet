// Carries a raven a moment further on its errand, and starts the next when that's done.
import ../rules/census { is_resident, raven_count }
import ../rules/feast { Feast }
import ./calling
import ./conduct
import ./day
import ./feeding
import ./following
import ./habitat { Habitat }
import ./hoarding
import ./raven { Errand, Raven }
import ./resident
import ./roost { Perch }
import ./senses
import ./youngster

pub fn step(edit raven: Raven, edit habitat: Habitat, seconds: F32) {
  proved require conduct.is_in_order(habitat.shore)
    and conduct.keeps_the_rules(raven, habitat.shore)
  proved require habitat.glimpses.size == raven_count
  claim raven.id == old raven.id and conduct.keeps_the_rules(raven, habitat.shore)
  claim conduct.is_in_order(habitat.shore)
  claim conduct.differs_only_for(raven.id, old habitat.shore, habitat.shore)
  claim conduct.keeps_word_out(old habitat.shore, habitat.shore)

  // It makes no plans by itself, and doesn't join the wheel unless it's won over.
  claim raven.plan == old raven.plan or raven.plan is :wander
  claim if raven.errand is :wheeling { (old raven.errand) is :wheeling }

  // Unless it has just risen to do so, it's only following a bird that it saw in this step, on the
  // trip that it joined. So it never stays with a leader that has turned to another carcass.
  claim if raven.errand is :following(leader, id) and old raven.plan != :follow(leader, id) {
    (senses.can_see_bird(old raven, leader, old habitat)
        or senses.can_see_bird(raven, leader, old habitat))
      and (old habitat).glimpses[leader].bound_for == id
      and keeps_to_its_trip(old raven.errand, raven.errand)
  }

  // A bird tries for meat only for itself, while it's one of the company that it's judged by.
  claim before Feast.try_to_feed(_, eater, _, company) {
    eater == old raven.id
      and (old raven.errand) is :attending(id)
      and (old habitat).shore.carcasses.get(id) is some(carcass)
      and company.guards == carcass.guards.size
      and company.youngsters == carcass.intruders.size
  }

  claim conduct.tries_only_where_it_is(old raven, old habitat.shore, habitat.shore)

  // One that picks up a portion sets off with it, and does nothing else until it's on the spot.
  claim every Feast.try_to_feed(_, _, wish, _) returned outcome {
    if outcome is :served and wish is :hide(spot) { raven.errand == :hiding(spot) }
  }

  claim if (old raven.errand) is :hiding(spot) {
    raven.errand == :hiding(spot) or hoarding.is_on(old raven.body.at, spot)
  }

  // It digs up only its own portions, and only on the spot.
  claim before Feast.dig_up(_, cache) {
    cache.owner == old raven.id and hoarding.is_on(old raven.body.at, cache.spot)
  }

  raven.age(seconds)
  is_distracted =
    senses.look_around(raven, edit habitat) and raven.errand is :searching(_) | :resting(_)
  if is_done(edit raven, edit habitat, seconds) or is_distracted or is_called_home(raven, habitat) {
    raven.begin(next_errand(edit raven, edit habitat))
  }
}

spec fn keeps_to_its_trip(was: Errand, now: Errand) -> Bool {
  if was is :following(leader, _) and now is :following(next, _) and next == leader { now == was }
}

fn is_done(edit raven: Raven, edit habitat: Habitat, seconds: F32) -> Bool {
  proved require conduct.is_in_order(habitat.shore)
    and conduct.keeps_the_rules(raven, habitat.shore)
  claim conduct.is_in_order(habitat.shore) and conduct.keeps_the_rules(raven, habitat.shore)
  claim raven.id == old raven.id
    and conduct.differs_only_for(raven.id, old habitat.shore, habitat.shore)

  claim conduct.tries_only_where_it_is(old raven, old habitat.shore, habitat.shore)
  claim raven.plan == old raven.plan
  claim conduct.keeps_word_out(old habitat.shore, habitat.shore)
  claim identical(habitat.fog, old habitat.fog)
    and identical(habitat.glimpses, old habitat.glimpses)
  claim if raven.errand is :wheeling { (old raven.errand) is :wheeling }
  claim if (old raven.errand) is :following(_, _) and result { raven.errand == old raven.errand }
  claim if not result and raven.errand is :following(leader, id) {
    senses.can_see_bird(old raven, leader, old habitat)
      and (old habitat).glimpses[leader].bound_for == id
      and raven.errand == old raven.errand
  }

  match copy raven.errand {
    :roosting => {
      raven.body.settle_on(raven.home, seconds)
      raven.rises_at <= habitat.day.hour < day.homing_time
    }
    :searching(goal) => {
      raven.body.cruise_toward(goal, seconds)
      raven.body.distance_to(goal) < 25
    }
    :resting(perch) => rest(edit raven, perch, seconds)
    :approaching(id) => {
      carcass = habitat.shore.carcasses.get(id) else return true
      if feeding.approach(edit raven, carcass, seconds) { raven.begin(:attending(id)) }
      not carcass.has_meat()
    }
    :attending(id) => {
      edit carcass = habitat.shore.carcasses.get(id) else return true
      is_ready_to_leave = feeding.attend(edit raven, edit carcass, seconds)

      // A bird that has just picked up the last portion still has to go and bury it.
      raven.errand is not :hiding(_) and (is_ready_to_leave or not carcass.has_meat())
    }
    :hiding(spot) => hoarding.dig(edit raven, spot, seconds)
    :digging(id, spot) => {
      if not hoarding.dig(edit raven, spot, seconds) { return false }
      edit carcass = habitat.shore.carcasses.get(id) else return true
      hoarding.eat_cache(edit raven, edit carcass, spot)
      true
    }
    :following(leader, id) => following.follow(edit raven, leader, id, edit habitat, seconds)
    :homing => go_home(edit raven, habitat, seconds)
    :displaying(_) | :wheeling => {
      calling.wheel(edit raven, seconds)
      calling.is_over(raven, habitat.day)
    }
  }
}

fn go_home(edit raven: Raven, habitat: Habitat, seconds: F32) -> Bool {
  is_near = raven.body.distance_to(raven.home.at) < 120
  if is_near and calling.start(edit raven, habitat) { return false }
  raven.body.settle_on(raven.home, seconds)
}

fn rest(edit raven: Raven, perch: Perch, seconds: F32) -> Bool {
  if raven.body.settle_on(perch, seconds) { raven.body.peck(raven.elapsed * 0.3) }
  raven.elapsed > 11 + raven.quirk(:restlessness) * 12
}

// The youngsters don't all give up the day at once, and the residents outstay them.
fn is_bedtime(raven: Raven, habitat: Habitat) -> Bool {
  delay = if is_resident(raven.id) { 8 } else { raven.quirk(:lateness) * 4 }
  habitat.day.hour > day.homing_time + delay
}

fn is_called_home(raven: Raven, habitat: Habitat) -> Bool {
  is_bedtime(raven, habitat)
    and raven.errand is not :roosting | :homing | :hiding(_) | :displaying(_) | :wheeling
}

fn next_errand(edit raven: Raven, edit habitat: Habitat) -> Errand {
  proved require conduct.is_in_order(habitat.shore)
    and conduct.keeps_the_rules(raven, habitat.shore)
  claim conduct.may_do(raven.id, result, habitat.shore)
    and conduct.keeps_the_rules(raven, habitat.shore)
  claim raven.id == old raven.id and identical(habitat.shore, old habitat.shore)
  claim result is not :wheeling
  claim identical(raven.body, old raven.body)
  claim if result is :following(leader, id) and old raven.plan != :follow(leader, id) {
    senses.can_see_bird(old raven, leader, old habitat)
      and (old habitat).glimpses[leader].bound_for == id
      and keeps_to_its_trip(old raven.errand, result)
  }

  if raven.errand is :homing { return :roosting }
  if is_bedtime(raven, habitat) { return :homing }
  match replace(edit raven.plan, :wander) {
    :promised(id) | :lead(id) | :slip_away(id) | :revisit(id) => return :approaching(id)
    :follow(leader, id) => return :following(leader, id)
    :wander => {}
  }

  if hoarding.trip_to_cache(raven, habitat.shore) is some(trip) { return trip }
  if is_resident(raven.id) { return resident.choose_errand(raven, edit habitat) }
  youngster.choose_errand(raven, edit habitat)
}
