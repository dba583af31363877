// Carries a raven a moment further on its errand, and starts the next when that's done.
import ../rules/census { is_resident }
import ./day
import ./feeding
import ./habitat { Habitat }
import ./hoarding
import ./raven { Raven }
import ./resident
import ./roost { Perch }
import ./senses
import ./youngster

pub fn step(edit raven: Raven, edit habitat: Habitat, seconds: F32) {
  raven.age(seconds)
  is_distracted =
    senses.look_around(raven, edit habitat) and raven.errand is :searching(_) | :resting(_)
  if is_done(edit raven, edit habitat, seconds) or is_distracted or is_called_home(raven, habitat) {
    begin_next(edit raven, edit habitat)
  }
}

fn is_done(edit raven: Raven, edit habitat: Habitat, seconds: F32) -> Bool {
  match copy raven.errand {
    :roosting => {
      raven.body.settle_on(raven.home, seconds)
      raven.rises_at <= habitat.day.hour < day.homing_time
    }
    :searching(goal) => {
      raven.body.cruise_toward(goal, seconds)
      raven.body.distance_to(goal) < 25
    }
    :resting(perch) => rest(edit raven, perch, seconds)
    :approaching(id) => {
      carcass = habitat.shore.carcasses.get(id) else return true
      if feeding.approach(edit raven, carcass, seconds) { raven.begin(:attending(id)) }
      not carcass.has_meat()
    }
    :attending(id) => {
      edit carcass = habitat.shore.carcasses.get(id) else return true
      feeding.attend(edit raven, edit carcass, seconds) or not carcass.has_meat()
    }
    :hiding(spot) => hoarding.dig(edit raven, spot, seconds)
    :digging(id, spot) => {
      if not hoarding.dig(edit raven, spot, seconds) { return false }
      edit carcass = habitat.shore.carcasses.get(id) else return true
      hoarding.eat_cache(edit raven, edit carcass, spot)
      true
    }
    :homing => raven.body.settle_on(raven.home, seconds)
  }
}

fn rest(edit raven: Raven, perch: Perch, seconds: F32) -> Bool {
  if raven.body.settle_on(perch, seconds) { raven.body.peck(raven.elapsed * 0.3) }
  raven.elapsed > 11 + raven.quirk(0) * 12
}

// The youngsters don't all give up the day at once, and the residents outstay them.
fn is_bedtime(raven: Raven, habitat: Habitat) -> Bool {
  delay = if is_resident(raven.id) { 8 } else { raven.quirk(1) * 4 }
  habitat.day.hour > day.homing_time + delay
}

fn is_called_home(raven: Raven, habitat: Habitat) -> Bool {
  is_bedtime(raven, habitat) and raven.errand is not :roosting | :homing | :hiding(_)
}

fn begin_next(edit raven: Raven, edit habitat: Habitat) {
  if raven.errand is :homing {
    raven.begin(:roosting)
  } else if is_bedtime(raven, habitat) {
    raven.begin(:homing)
  } else if hoarding.trip_to_cache(raven, habitat.shore) is some(trip) {
    raven.begin(trip)
  } else if is_resident(raven.id) {
    raven.begin(resident.choose_errand(raven, edit habitat))
  } else {
    raven.begin(youngster.choose_errand(raven, edit habitat))
  }
}
