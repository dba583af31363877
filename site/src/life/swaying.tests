// The viewer's presses, played out in a whole world.
import ../page/ledger
import ../page/portrait { Portrait }
import ../rules/companies { alone_with_the_pair }
import ../rules/feast { Urge }
import ./carcass { Species }
import ./day { Day }
import ./playback { play_until, run_until, world_after }
import ./recruiting
import ./world { World, write_books }

const ashfoot = 20

// Ashfoot has been kept off each of these, and is recruiting for them all. It's nearly dusk, and
// they're too new for any other youngster to have found them.
fn afternoon_with(animals: [Species]) -> World {
  var world = World.new(1)
  run_until(edit world, Day { hour: 46 })
  for k, species in animals {
    world.strand(species, 300 + F32(k) * 1000)
    write_books(edit world, k + 1, (edit feast) => {
      feast.see(ashfoot)
      _ = feast.try_to_feed(ashfoot, :eat, alone_with_the_pair)
      feast.set_would_recruit(ashfoot, true)
    })
  }

  world
}

fn pick_clean(edit world: World, id: Int) {
  write_books(edit world, id, (edit feast) => {
    feast.see(0)
    while feast.food.remaining > 0 { _ = feast.try_to_feed(0, :eat, alone_with_the_pair) }
  })
}

fn crowd_for(world: World, id: Int) -> List<Int> {
  world.ravens.filter(raven => raven.plan == :follow(ashfoot, id)).map(raven => raven.id)
}

fn notes(world: World) -> List<Text> { world.journal.stories[1].notes.map(note => note.text) }

fn memory(world: World) -> Text {
  Portrait.of(world.ravens[ashfoot], world.habitat.shore).memories[0].text
}

fn status(world: World) -> Text { ledger.entries(world.habitat.shore)[0].status }

test "each press is noted, on the coast and in the story, after what had already happened" {
  var world = afternoon_with([:whale])
  for pressed in [Urge.keep_quiet, :call, :call] { world.sway(ashfoot, 1, pressed) }
  expect notes(world) == [
    "Ashfoot is driven off the whale. It will bring others.",
    "Ashfoot is urged to keep quiet about the whale.",
    "Ashfoot is urged to call for help with the whale.",
    "Ashfoot is left to decide about the whale.",
  ]
  expect world.journal.notes == world.journal.stories[1].notes
}

test "a finder that's urged to keep quiet is driven off again and again, and never calls" {
  var world = World.new(1), visits = 0
  world.strand(:orca, 300)
  world.advance(6)
  write_books(edit world, 1, (edit feast) => feast.see(ashfoot))
  world.sway(ashfoot, 1, :keep_quiet)
  while world.habitat.day.number <= 2 {
    was_wary = world.ravens[ashfoot].wariness > 0
    world.advance(0.1)
    if world.ravens[ashfoot].wariness > 0 and not was_wary { visits += 1 }
    expect world.ravens[ashfoot].errand is not :displaying(_)
  }

  expect visits >= 2 and not world.journal.stories[1].called.has(ashfoot)
  expect notes(world).has("Ashfoot is driven off the orca. It keeps quiet.")
}

test "a finder that won't share twelve portions calls when it's urged to, and leads its crowd back" {
  var world = World.new(1)
  run_until(edit world, Day { hour: 42 })
  world.strand(:seal, 300)
  world.advance(4.5)
  write_books(edit world, 1, (edit feast) => {
    for raven in [0, ashfoot] { feast.see(raven) }
    while feast.food.remaining > 12 { _ = feast.try_to_feed(0, :eat, alone_with_the_pair) }
    expect feast.quorum == 9 and feast.try_to_feed(ashfoot, :eat, alone_with_the_pair) is :kept_off
  })

  expect not recruiting.is_worth_sharing(world.ravens[ashfoot], world.habitat.shore.carcasses[1])
  expect memory(world).ends_with("Was kept off, but won't share.")
  world.sway(ashfoot, 1, :call)
  expect memory(world).ends_with("Was kept off, so it's recruiting.")
  expect status(world) == "1 recruiting"

  run_until(edit world, Day { hour: 66 })
  expect world.ravens[ashfoot].errand == :displaying(1)
  expect world.journal.stories[1].called.has(ashfoot)
  run_until(edit world, Day { number: 2 })
  expect world.ravens[ashfoot].plan == :lead(1) and crowd_for(world, 1).size >= 13
}

test "a caller that's urged to keep quiet stops, and the five that it has won go their own way" {
  var world = afternoon_with([:walrus])
  while crowd_for(world, 1).size < 5 { world.advance(0.1) }
  five = crowd_for(world, 1)
  world.sway(ashfoot, 1, :keep_quiet)
  while world.habitat.day.number == 1 {
    expect world.ravens.all(raven => raven.errand is not :displaying(_) | :wheeling)
    expect crowd_for(world, 1).is_empty()
    world.advance(0.1)
  }

  expect five.size == 5 and five.all(id => world.ravens[id].plan is :wander)
  expect world.ravens[ashfoot].plan == :revisit(1) and world.journal.stories[1].called.has(ashfoot)
}

test "a crowd can be let go until first light, and after that the morning's plans stand" {
  is_morning = each(false, true)
  var world = afternoon_with([:walrus])
  run_until(edit world, if is_morning { Day { number: 2 } } else { Day { hour: 79.8 } })
  crowd = crowd_for(world, 1)
  expect crowd.size >= 13
  world.sway(ashfoot, 1, :keep_quiet)
  run_until(edit world, Day { number: 2, hour: 25 })
  learnings = world.journal.stories[1].learnings
  expect crowd.all(id => learnings.get(id)?.leader == ashfoot) == is_morning
  expect crowd.any(id => learnings.get(id)?.leader == ashfoot) == is_morning
}

test "a bird that keeps quiet about a whale calls for a walrus, and a new whale has no choice set" {
  var world = afternoon_with([:whale, :walrus])
  world.sway(ashfoot, 1, :keep_quiet)
  run_until(edit world, Day { hour: 66 })
  expect world.ravens[ashfoot].errand == :displaying(2) and crowd_for(world, 1).is_empty()

  pick_clean(edit world, 1)

  // A press that comes too late is neither kept nor noted.
  world.sway(ashfoot, 1, :call)
  expect notes(world).last() == "The whale is picked clean."

  world.strand(:whale, 300)
  (old_whale, new_whale) = (world.habitat.shore.carcasses[1], world.habitat.shore.carcasses[3])
  expect new_whale.tint == old_whale.tint and new_whale.feast.urges.all(urge => urge is none)
}

test "a bird calls for the carcass that it's urged to, though it's recruiting for a larger one" {
  var world = afternoon_with([:whale, :walrus])
  world.sway(ashfoot, 2, :call)
  run_until(edit world, Day { number: 2 })
  expect world.ravens[ashfoot].plan == :lead(2) and crowd_for(world, 2).size >= 13
}

test "a press about one carcass leaves tonight's call for another, and has its turn the next dusk" {
  (hour, pressed) = (each(F32(64), F32(78)), each(Urge.call, Urge.keep_quiet))
  var world = afternoon_with([:whale, :walrus])
  world.sway(ashfoot, 1, :keep_quiet)
  run_until(edit world, Day { hour })
  crowd = crowd_for(world, 2)
  world.sway(ashfoot, 1, pressed)
  run_until(edit world, Day { number: 2 })
  expect crowd.size > 0 and crowd.all(id => crowd_for(world, 2).has(id))
  expect world.ravens[ashfoot].plan == :lead(2)

  run_until(edit world, Day { number: 2, hour: 68 })
  expect world.ravens[ashfoot].errand == :displaying(1)
}

test "a caller that's hushed about one carcass turns to its other, with a new crowd" {
  var world = afternoon_with([:whale, :walrus])
  while crowd_for(world, 1).is_empty() { world.advance(0.1) }
  world.sway(ashfoot, 1, :call)
  world.sway(ashfoot, 1, :keep_quiet)
  run_until(edit world, Day { number: 2 })
  expect world.ravens[ashfoot].plan == :lead(2)
  expect crowd_for(world, 1).is_empty() and crowd_for(world, 2).size >= 13
}

test "a bird that has gone to its perch gets up to call, unless the calls are over" {
  (hour, is_in_time) = each((F32(64), true), (F32(70), false), (F32(79.8), false))
  var world = afternoon_with([:walrus])
  world.sway(ashfoot, 1, :keep_quiet)
  run_until(edit world, Day { hour })
  expect world.ravens[ashfoot].errand is :roosting
  world.sway(ashfoot, 1, :call)
  run_until(edit world, Day { number: 2, hour: 1 })
  expect world.journal.stories[1].called.has(ashfoot) == is_in_time
  expect crowd_for(world, 1).is_empty() != is_in_time
  expect world.ravens[ashfoot].errand is :roosting and world.ravens[ashfoot].plan == :lead(1)
}

test "a bird that's answering a call leaves that crowd to make its own" {
  var world = afternoon_with([:whale, :walrus])
  while crowd_for(world, 1).is_empty() { world.advance(0.1) }
  follower = crowd_for(world, 1)[0]
  write_books(edit world, 2, (edit feast) => {
    feast.see(follower)
    _ = feast.try_to_feed(follower, :eat, alone_with_the_pair)
  })

  world.sway(follower, 2, :call)
  expect world.ravens[follower].errand == :displaying(2)
  run_until(edit world, Day { number: 2 })
  expect world.ravens[follower].plan == :lead(2) and world.ravens[ashfoot].plan == :lead(1)
}

test "a call for a fish ends when the pair finishes it, and wins nobody after that" {
  (sloefoot, fish) = (74, 3)
  var world = world_after(27s)
  world.strand(:fish, 1012)
  play_until(edit world, 35s)
  world.sway(sloefoot, fish, :call)
  for time in [48s, 58s] {
    play_until(edit world, time)
    expect not world.habitat.shore.carcasses[fish].has_meat()
    expect world.journal.stories[fish].called.has(sloefoot)
    portrait = Portrait.of(world.ravens[sloefoot], world.habitat.shore)
    expect portrait.name == "Sloefoot" and portrait.doing is "Flying home" | "Roosting"
    expect world.ravens.all(raven => raven.plan != :follow(sloefoot, fish))
  }
}

test "a call that's taken back during a pause is both noted and marked" {
  (stormclaw, fish) = (59, 3)
  var world = world_after(24s)
  world.strand(:fish, 436)
  play_until(edit world, 54s)
  for _ in 0..2 { world.sway(stormclaw, fish, :call) }
  for time in [54s, 59s] {
    play_until(edit world, time)
    story = world.journal.stories[fish]
    expect story.notes.map(note => note.text).reversed()[..3] == [
      "Stormclaw is left to decide about the fish.",
      "Stormclaw wheels over the roost, calling for help with the fish.",
      "Stormclaw is urged to call for help with the fish.",
    ]
    expect story.called.has(stormclaw)
  }
}

type Evening = Int where 48 <= it <= 79

test "whenever in the evening a whale is picked clean, its caller and crowd turn to other things" (
  hour: Evening,
  has_walrus: Bool,
  is_urged: Bool,
) {
  var world = afternoon_with(if has_walrus { [:whale, :walrus] } else { [:whale] })
  run_until(edit world, Day { hour: F32(hour) })
  if is_urged { world.sway(ashfoot, 1, :call) }
  pick_clean(edit world, 1)
  while world.habitat.day.number == 1 {
    world.advance(0.1)
    expect world.ravens[ashfoot].errand != :displaying(1)
    expect world.ravens[ashfoot].plan is not :promised(1) | :lead(1)
    expect crowd_for(world, 1).is_empty()
    expect world.ravens.count(raven => raven.errand is :wheeling) <= crowd_for(world, 2).size
  }

  // As after Keep quiet, it calls for its other carcass if there's time.
  if has_walrus and hour <= 60 { expect crowd_for(world, 2).size >= 13 }
}
