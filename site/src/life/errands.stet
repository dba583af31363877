// Carries a raven a moment further on its errand, and starts the next when that's done.
import ./day
import ./habitat { Habitat }
import ./raven { Raven }
import ./roost { Perch }
import ./youngster

pub fn step(edit raven: Raven, edit habitat: Habitat, seconds: F32) {
  raven.elapsed += seconds
  if is_done(edit raven, edit habitat, seconds) or is_called_home(raven, habitat) {
    begin_next(edit raven, edit habitat)
  }
}

fn is_done(edit raven: Raven, edit habitat: Habitat, seconds: F32) -> Bool {
  match copy raven.errand {
    :roosting => {
      raven.body.settle_on(raven.home, seconds)
      raven.rises_at <= habitat.day.hour < day.homing_time
    }
    :searching(goal) => {
      raven.body.cruise_toward(goal, seconds)
      raven.body.distance_to(goal) < 25
    }
    :resting(perch) => rest(edit raven, perch, seconds)
    :homing => raven.body.settle_on(raven.home, seconds)
  }
}

fn rest(edit raven: Raven, perch: Perch, seconds: F32) -> Bool {
  if raven.body.settle_on(perch, seconds) { raven.body.peck(raven.elapsed * 0.3) }
  raven.elapsed > 11 + raven.quirk(0) * 12
}

// The birds don't all give up the day at once.
fn is_bedtime(raven: Raven, habitat: Habitat) -> Bool {
  habitat.day.hour > day.homing_time + raven.quirk(1) * 4
}

fn is_called_home(raven: Raven, habitat: Habitat) -> Bool {
  is_bedtime(raven, habitat) and raven.errand is :searching(_) | :resting(_)
}

fn begin_next(edit raven: Raven, edit habitat: Habitat) {
  if raven.errand is :homing {
    raven.begin(:roosting)
  } else if is_bedtime(raven, habitat) {
    raven.begin(:homing)
  } else {
    raven.begin(youngster.choose_errand(raven, edit habitat))
  }
}
