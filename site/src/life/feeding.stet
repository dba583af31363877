// What a raven does at a carcass: it guards, waits, squabbles or eats.
import math { tau }
import shading { Vec2, direction, vec2 }
import ../rules/census { is_resident }
import ../rules/feast { Wish }
import ./carcass { Carcass }
import ./coast
import ./hoarding
import ./raven { Raven }
import ./recruiting
import ./roost { Perch }

const seconds_per_portion: F32 = 2.2

// Returns true once the bird is near enough to count as being at the carcass.
pub fn approach(edit raven: Raven, carcass: Carcass, seconds: F32) -> Bool {
  place = place_for(raven, carcass)
  is_inland = raven.body.at.y < coast.cliff_top(raven.body.at.x)
  if is_inland and (place.x - raven.body.at.x).abs() > 110 {
    // It keeps over the snow until it's nearly there.
    raven.body.cruise_toward(vec2(place.x, 500), seconds)
  } else {
    raven.body.settle_on(Perch { at: place }, seconds)
  }

  raven.body.distance_to(place) < 12
}

// Returns true once the bird is ready to leave.
pub fn attend(edit raven: Raven, edit carcass: Carcass, seconds: F32) -> Bool {
  is_standing = raven.body.settle_on(Perch { at: place_for(raven, carcass) }, seconds)

  // A bird has to be at the meat to get any, but it can be driven off wherever it stands. This
  // comes before `stand`, which may give it a place at the meat that it hasn't reached yet.
  is_tearing = is_standing and is_at_the_meat(raven, carcass) and not is_charging(raven, carcass)
  is_pleading = carcass.is_held() and not is_resident(raven.id)
  if is_standing { stand(edit raven, carcass) }
  if (is_tearing or is_pleading) and wish_of(raven, carcass) is some(wish) {
    if is_tearing { raven.body.peck(raven.elapsed) }
    raven.effort += seconds
    if raven.effort > seconds_per_portion { try_to_feed(edit raven, edit carcass, wish) }
  }

  raven.elapsed > patience(raven, carcass)
}

// Once it's full, it may carry a portion off. A guard won't leave the carcass unwatched to do so.
fn wish_of(raven: Raven, carcass: Carcass) -> Wish? {
  if raven.wants_more() { return :eat }
  is_needed = is_resident(raven.id) and carcass.guards.size < 2
  if is_needed or raven.whim(:thrift) > 0.4 { return none }
  :hide(try hoarding.choose_spot(raven, carcass))
}

fn try_to_feed(edit raven: Raven, edit carcass: Carcass, wish: Wish) {
  raven.effort = 0
  match carcass.feast.try_to_feed(raven.id, wish, carcass.company()) {
    :served if wish is :hide(spot) => {
      raven.shuffles += 1
      raven.begin(:hiding(spot))
    }
    :served => raven.swallow()
    :kept_off => {
      raven.wariness = 22
      carcass.feast.set_would_recruit(raven.id, recruiting.is_worth_sharing(raven, carcass))
    }
    :found_nothing => {}
  }
}

fn stand(edit raven: Raven, carcass: Carcass) {
  raven.body.face(carcass.at)

  // A youngster flutters off to a new place when a guard comes at it, and so does any bird that has
  // been in one place for long.
  is_charged = not is_resident(raven.id)
    and carcass.is_held()
    and carcass.guards.any(guard => raven.body.distance_to(guard) < 14)
  if is_charged or raven.elapsed > raven.moved_at + 6 + raven.quirk(:composure) * 6 {
    (raven.shuffles, raven.moved_at) = (raven.shuffles + 1, raven.elapsed)
  }
}

fn patience(raven: Raven, carcass: Carcass) -> F32 {
  if is_resident(raven.id) { return 17 + F32(raven.id % 2) * 11 }
  if carcass.is_held() {
    7 + raven.quirk(:patience) * 3
  } else {
    11 + raven.quirk(:patience).powi(2) * 28
  }
}

// The owners keep the meat until they're overwhelmed, and the youngsters have it after that.
fn is_at_the_meat(raven: Raven, carcass: Carcass) -> Bool {
  if is_resident(raven.id) { return not carcass.is_overrun() or raven.is_hungry() }
  not carcass.is_held() and wish_of(raven, carcass) is not none
}

fn place_for(raven: Raven, carcass: Carcass) -> Vec2 {
  if is_charging(raven, carcass) {
    if carcass.intruders.min_by(at => raven.body.distance_to(at)) is some(target) {
      // The youngster may be in the air, over the cliff or the sea.
      return vec2(target.x, target.y.clamp(coast.cliff_foot(target.x), coast.waterline(target.x)))
    }
  }

  (around, spread) = (direction(raven.whim(:bearing) * tau), raven.whim(:distance))
  half = carcass.species.length / 2
  if is_at_the_meat(raven, carcass) {
    return carcass.at
      + vec2(around.x * (half * 0.8 + 6), around.y * (half * 0.16 + 3) + 2 - spread * half * 0.1)
  }

  // The rest stand about on the beach, to one side or the other.
  x = carcass.at.x + around.x.sign() * (half + 16 + spread * spread * (30 + half * 0.5))
  coast.tideline(x.clamp(8, coast.width - 8)) + vec2(0, around.y * 21)
}

// The two of a pair take turns to charge.
fn is_charging(raven: Raven, carcass: Carcass) -> Bool {
  is_its_turn = (raven.elapsed * 1.3 + F32(raven.id % 2) * 3).sin() > 0
  is_resident(raven.id) and is_its_turn and carcass.is_held() and not carcass.intruders.is_empty()
}
