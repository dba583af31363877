import ../life/rehearsal { Rehearsal }
import ../life/world { World }
import ../rules/feast { Company }

test "the whale's chart runs from Day 1, and ends at 43 after 14 seconds" {
  var world = World.at_opening()
  frame = each(F32(1.0 / 60.0), F32(0.25))
  while world.habitat.day.hour < 22 { world.advance(frame) }
  spread = Spread.of(world.journal.stories[1], world.habitat.day)
  expect (spread.latest.saw, spread.latest.followed, spread.ceiling()) == (3, 40, 60)

  // The night ran from 68 to 80 of these 102 seconds.
  expect spread.nights().map(((dark, light)) => "{dark.to_fixed(2)} {light.to_fixed(2)}")
    == ["0.67 0.78"]
}

test "a chart leaves out the residents, and steps up when a youngster learns" {
  var orca = Rehearsal.of(:orca)
  orca.see(4)
  orca.follow(5, 4)
  orca.follow(20, 5)
  expect Spread.of(orca.story(), Day { hour: 16 }).counts == [Count { place: 0.5, followed: 1 }]
}

test "a chart stops when the carcass is picked clean, but counts a follower that came just too late" {
  var fish = Rehearsal.of(:fish)
  fish.see(4)
  for _ in 0..6 { fish.feed(4, Company { guards: 1, youngsters: 0 }) }
  fish.follow(20, 4)
  spread = Spread.of(fish.story(), Day { number: 9 })
  expect spread.until == Day { hour: 12 } and spread.nights().is_empty()
  expect spread.counts == [Count { place: 1.0, followed: 1 }]
}

test "a chart may have no length, begin by night, or cover a year" {
  midnight = Day { hour: 74 }
  expect Spread { from: midnight, until: midnight }.nights() == [(0.0, 1.0)]
  expect Spread { from: Day {}, until: Day {} }.nights().is_empty()
  expect Spread { from: midnight, until: Day { number: 2, hour: 6 } }.nights() == [(0.0, 0.5)]

  year = Spread { from: Day {}, until: Day { number: 366 } }
  expect year.nights().size == 365 and year.labeled_days().size == 6
}
