import random
import ../rules/feast { Company }
import ./carcass { Species }

const finder = 20
const listener = 21
const unguarded = Company { guards: 0, youngsters: 1 }

// The finder has fed in secret at an orca, was kept off a seal, and has won over a listener.
fn evening_after_a_call() -> (List<Raven>, Habitat) {
  var habitat = Habitat { rng: random.new(1) }
  for (species, company) in [
    (Species.orca, unguarded),
    (Species.seal, Company { guards: 2, youngsters: 1 }),
  ] {
    id = habitat.shore.strand(species, 500) else panic("nothing was stranded")
    edit feast = habitat.shore.carcasses[id].feast
    feast.see(finder)
    _ = feast.try_to_feed(finder, :eat, company)
    feast.set_would_recruit(finder, true)
  }

  var ravens = List.filled_by(raven_count, id => Raven.new(id))
  ravens[listener].plan = :follow(finder, 2)
  (ravens, habitat)
}

test "a recruiter leads its follower to where it was kept off, and not to its secret" {
  var (ravens, habitat) = evening_after_a_call()
  plan_the_morning(edit ravens, edit habitat)
  expect ravens[finder].plan == :lead(2) and ravens[listener].plan == :follow(finder, 2)
  expect ravens[listener].rises_at > ravens[finder].rises_at
}

test "a recruiter loses its follower if the pair finishes the carcass after the call" {
  var (ravens, habitat) = evening_after_a_call()
  edit seal = habitat.shore.carcasses[2]
  seal.feast.see(2)
  while seal.has_meat() { _ = seal.feast.try_to_feed(2, :eat, unguarded) }

  plan_the_morning(edit ravens, edit habitat)
  expect ravens[finder].plan == :slip_away(1) and ravens[listener].plan == :wander
  expect ravens[listener].rises_at > day.sunrise
}
