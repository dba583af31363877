import random
import ../rules/feast { Company }

const youngster_id = 20

test "a bird that picks up the last portion flies off to bury it" {
  var habitat = Habitat { rng: random.new(1) }, raven = Raven.new(youngster_id)
  habitat.glimpses = List.filled_by(raven_count, id => Raven.new(id).glimpse())
  _ = habitat.shore.strand(:fish, 500)
  edit fish = habitat.shore.carcasses.get(1) else panic("nothing was stranded")
  fish.feast.see(raven.id)
  for _ in 0..5 {
    _ = fish.feast.try_to_feed(raven.id, :eat, Company { guards: 0, youngsters: 1 })
  }

  // It's full, and in the mood to put something by.
  (raven.body.at, raven.body.height, raven.hunger) = (fish.at, 0, 0)
  while raven.whim(:thrift) > 0.4 { raven.shuffles += 1 }

  raven.begin(:attending(1))
  while raven.errand is :attending(_) { step(edit raven, edit habitat, 0.1) }

  caches = copy (habitat.shore.carcasses.get(1)?.feast.food.caches else [])
  expect caches.size == 1 and raven.errand == :hiding(caches[0].spot)
  while raven.errand is :hiding(_) { step(edit raven, edit habitat, 0.1) }

  expect raven.body.distance_to(hoarding.place_of(caches[0].spot)) < 2
}
