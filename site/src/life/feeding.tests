test "a bird that's standing aside gets no meat as it changes its mind" {
  var carcass = Carcass.new(1, :walrus, :orange, 800), raven = Raven.new(39)
  carcass.feast.see(raven.id)

  // It's full and has no wish to hide a portion, but will have after its next shuffle.
  raven.hunger = 0
  while raven.whim(:thrift) <= 0.4
      or Raven { ..raven, shuffles: raven.shuffles + 1 }.whim(:thrift) > 0.4 {
    raven.shuffles += 1
  }

  // That shuffle is due, and it had all but torn a portion loose before it stood aside.
  raven.begin(:attending(1))
  (raven.body.at, raven.body.height) = (place_for(raven, carcass), 0)
  (raven.elapsed, raven.effort) = (13, seconds_per_portion - 0.05)
  expect raven.body.distance_to(carcass.at) > carcass.species.length / 2

  _ = attend(edit raven, edit carcass, 0.1)
  expect carcass.feast.food.remaining == 220
  expect wish_of(raven, carcass) is some(:hide(_))
}
