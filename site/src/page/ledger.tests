import ../life/world { World }
import ../rules/census { RavenId }
import ../rules/companies { alone }
import ../rules/feast { Company }
import ../rules/food { Spot }

test "an entry counts portions and knowers, and its status follows the carcass's story" {
  var shore = Shore {}
  _ = shore.strand(:seal, 500)
  expect entries(shore)[0].status == "Washing in"
  shore.weather(5)
  edit seal = shore.carcasses.get(1) else panic("nothing was stranded")
  expect status_of(seal) == "Undiscovered"

  seal.feast.see(2)
  seal.feast.see(20)
  expect status_of(seal) == "Unguarded"
  seal.guards.push(seal.at)
  expect status_of(seal) == "Guarded, 12 needed"
  _ = seal.feast.try_to_feed(20, :eat, Company { guards: 1, youngsters: 1 })
  seal.feast.set_would_recruit(20, true)
  expect status_of(seal) == "1 recruiting"

  for follower in 21..24 { seal.feast.follow(follower, 20) }
  for _ in 0..2 { _ = seal.feast.try_to_feed(20, :eat, alone) }
  _ = seal.feast.try_to_feed(20, :hide(Spot { x: 0, y: 0 }), alone)
  expect entries(shore) == [
    Entry {
      id: 1,
      title: "Seal",
      tint: :orange,
      status: "Kept secret",
      whole: 80,
      remaining: 77,
      hidden: 1,
      eaten: 2,
      saw: 1,
      followed: 3,
    },
  ]
}

test "a seal isn't called guarded once its pair has left it for a whale" {
  var world = World.new(3)
  world.strand(:seal, 450)
  world.strand(:whale, 680)
  world.advance(45)
  seal = world.habitat.shore.carcasses[1]
  expect seal.is_known_to_owners() and seal.guards.is_empty()
  expect status_of(seal) == "Unguarded"
}

test "a carcass that only a neighboring pair has seen isn't called undiscovered" {
  var seal = Carcass { ..Carcass.new(1, :seal, :orange, 410), age: 5 }
  seal.feast.see(0)
  expect status_of(seal) == "Just found"
}

type Guards = Int where 0 <= it <= 2
type Crowd = Int where 0 <= it <= 14

test "a new carcass's status tells what a youngster would find there" (
  x: u8,
  is_seen_by_owners: Bool,
  guards: Guards,
  crowd: Crowd,
  passerby: RavenId?,
) {
  var seal = Carcass { ..Carcass.new(1, :seal, :orange, F32(x) * 6), age: 5 }
  seal.guards = List.filled(guards, seal.at)
  seal.intruders = List.filled(crowd, seal.at)
  var seers = List.filled_by(crowd, k => 20 + k)
  if is_seen_by_owners or guards > 0 { seers.push(seal.territory().pair()[0]) }
  if passerby is some(id) { seers.push(id) }
  for id in seers { seal.feast.see(id) }

  status = status_of(seal)
  expect (status == "Undiscovered") == seers.is_empty()
  seal.feast.see(20)
  is_kept_off = seal.feast.try_to_feed(20, :eat, seal.company()) is :kept_off
  expect status.starts_with("Guarded") == is_kept_off
}
