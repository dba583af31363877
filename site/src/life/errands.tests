import ../rules/companies { alone }
import ./rehearsal { Rehearsal }

const youngster_id = 20

test "a bird that picks up the last portion flies off to bury it" {
  var scene = Rehearsal.of(:fish)
  for _ in 0..5 { scene.feed(youngster_id, alone) }
  var habitat = take scene.habitat, raven = Raven.new(youngster_id)

  // It's full, and in the mood to put something by.
  (raven.body.at, raven.body.height, raven.hunger) = (habitat.shore.carcasses[1].at, 0, 0)
  while raven.whim(:thrift) > 0.4 { raven.shuffles += 1 }

  raven.begin(:attending(1))
  while raven.errand is :attending(_) { step(edit raven, edit habitat, 0.1) }

  caches = copy (habitat.shore.carcasses.get(1)?.feast.food.caches else [])
  expect caches.size == 1 and raven.errand == :hiding(caches[0].spot)
  while raven.errand is :hiding(_) { step(edit raven, edit habitat, 0.1) }

  expect raven.body.distance_to(hoarding.place_of(caches[0].spot)) < 2
}
