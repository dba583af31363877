// Ravens hide what they can't eat, and dig it up when they have nothing else.
import shading { Vec2, vec2 }
import ../rules/food { Cache, Spot }
import ./carcass { Carcass }
import ./coast
import ./raven { Errand, Raven }
import ./roost { Perch }
import ./shore { Shore }

const seconds_to_dig: F32 = 1.5

// A raven stops hiding one carcass's meat once it has this much of it put by.
const most_caches = 2

pub fn place_of(spot: Spot) -> Vec2 { vec2(F32(spot.x), F32(spot.y)) }

pub spec fn is_on(at: Vec2, spot: Spot) -> Bool { (place_of(spot) - at).length() < 2 }

// A place in the snow above the cliff, or none if the bird has hidden enough.
pub fn choose_spot(raven: Raven, carcass: Carcass) -> Spot? {
  if carcass.feast.food.caches.count(cache => cache.owner == raven.id) >= most_caches {
    return none
  }

  x = (carcass.at.x + (raven.whim(:cache_across) - 0.5) * 420).clamp(10, coast.width - 10)
  y = coast.cliff_top(x) - 12 - raven.whim(:cache_inland) * 75
  Spot { x: x.to_int_clamped(), y: y.to_int_clamped() }
}

// Flies to a spot and works at the snow there. Returns true when that's done.
pub fn dig(edit raven: Raven, spot: Spot, seconds: F32) -> Bool {
  claim if result { not raven.body.is_flying and is_on(old raven.body.at, spot) }

  if not raven.body.settle_on(Perch { at: place_of(spot) }, seconds) { return false }
  raven.effort += seconds
  raven.body.peck(raven.effort * 2)
  raven.effort > seconds_to_dig
}

pub fn eat_cache(edit raven: Raven, edit carcass: Carcass, spot: Spot) {
  if carcass.feast.dig_up(Cache { owner: raven.id, spot }) { raven.swallow() }
}

// A trip to one of a raven's caches, if it's hungry. It saves those from a carcass that still has
// meat.
pub fn trip_to_cache(raven: Raven, shore: Shore) -> Errand? {
  if not raven.is_hungry() { return none }
  for id, carcass in shore.carcasses {
    if carcass.has_meat() and raven.wariness == 0 { continue }
    cache = carcass.feast.food.caches.first_where(cache => cache.owner == raven.id) else continue
    return :digging(id, cache.spot)
  }

  none
}
