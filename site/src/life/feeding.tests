import random
import ./carcass { Species }

test "a bird that's standing aside gets no meat as it changes its mind" {
  var carcass = Carcass.new(1, :walrus, :orange, 800), raven = Raven.new(39)
  carcass.feast.see(raven.id)

  // It's full and has no wish to hide a portion, but will have after its next shuffle.
  raven.hunger = 0
  while raven.whim(:thrift) <= 0.4
      or Raven { ..raven, shuffles: raven.shuffles + 1 }.whim(:thrift) > 0.4 {
    raven.shuffles += 1
  }

  // That shuffle is due, and it had all but torn a portion loose before it stood aside.
  raven.begin(:attending(1))
  (raven.body.at, raven.body.height) = (place_for(raven, carcass), 0)
  (raven.elapsed, raven.effort) = (13, seconds_per_portion - 0.05)
  expect raven.body.distance_to(carcass.at) > carcass.species.length / 2

  _ = attend(edit raven, edit carcass, 0.1)
  expect carcass.feast.food.remaining == 220
  expect wish_of(raven, carcass) is some(:hide(_))
}

test "a guard that charges a youngster in the air doesn't land on the cliff" {
  var whale = Carcass.new(1, :whale, :orange, 813), guard = Raven.new(4)
  (whale.guards, whale.intruders) = ([whale.at], [vec2(767, 620)])
  guard.begin(:attending(1))
  (guard.body.at, guard.body.height) = (whale.at, 0)

  // Its time on the errand stands still, so it stays its turn to charge.
  guard.elapsed = 1
  for _ in 0..100 { _ = attend(edit guard, edit whale, 0.1) }

  expect not guard.body.is_flying and (guard.body.at.x - 767).abs() < 2
  expect guard.body.at.y >= coast.cliff_foot(767)
}

test "a bird that isn't at the meat is given a place on the beach, wherever the others are" (
  seed: u16,
  species: Species,
) {
  var rng = random.new(seed)
  var carcass = Carcass.new(1, species, :orange, F32(rng.between(126, 1474)))
  carcass.guards = [carcass.at]
  carcass.intruders = [carcass.at + vec2(F32(rng.between(-120, 120)), F32(rng.between(-90, 90)))]
  for id in 0..16 {
    raven = Raven { ..Raven.new(id), elapsed: F32(rng.below(28)), shuffles: rng.below(9) }
    if is_at_the_meat(raven, carcass) and not is_charging(raven, carcass) { continue }
    place = place_for(raven, carcass)
    expect coast.cliff_foot(place.x) <= place.y <= coast.waterline(place.x)
  }
}
