import shading { vec2 }
import ../rules/census { resident_count }
import ../rules/feast { Company, Feast }
import ./carcass { Carcass }
import ./playback { play_until, world_after }

// Lets another file's test set the scene in a whole world, by writing in a carcass's books. It has
// to be in this file, since no other test may change a World's fields.
pub fn write_books(edit world: World, id: Int, change: fn(edit Feast)) {
  change(edit world.habitat.shore.carcasses[id].feast)
  plans = world.ravens.map(raven => raven.plan)
  world.journal.witness(:after_step(plans), world.ravens, world.habitat)
}

fn only_carcass(world: World) -> read Carcass {
  world.habitat.shore.carcasses.get(1) else panic("the first carcass has gone")
}

test "the youngsters spread out by day, and are all back on their perches at night" {
  var world = World.new(1)
  world.advance(30)
  expect world.ravens.count(raven => raven.body.distance_to(raven.home.at) > 150) > 120
  world.advance(46)
  expect world.ravens.all(raven => raven.errand is :roosting and not raven.body.is_flying)
  expect world.ravens.all(raven => raven.body.distance_to(raven.home.at) < 1)
}

test "a long frame is taken as equal steps of 0.1 seconds at most, and a paused one as none" {
  (seconds, steps) = each((F32(0), 0), (F32(0.1), 1), (F32(0.11), 2), (F32(0.25), 3), (F32(1), 10))
  var at_once = World.at_opening()
  var by_steps = copy at_once
  at_once.advance(seconds)
  for _ in 0..steps { by_steps.step(seconds / F32(steps)) }
  expect at_once.time == by_steps.time and at_once.ravens == by_steps.ravens
  expect at_once.habitat.shore == by_steps.habitat.shore
}

test "a pair finds what washes up on its shore, guards it, and has a fish to itself" (seed: u8) {
  var world = World.new(seed)
  world.strand(:fish, 1400)
  world.advance(30)
  feast = only_carcass(world).feast
  expect feast.knowledge.has(6) and feast.knowledge.has(7) and feast.food.eaten > 0
  expect not feast.knowledge.has(0)
}

test "youngsters that find a guarded whale are kept from it" {
  var world = World.new(1)
  world.strand(:whale, 600)
  world.advance(45)
  receptions = only_carcass(world).feast.receptions[resident_count..]
  expect receptions.has(:kept_off) and not receptions.has(:fed_in_crowd)
}

test "ravens hide part of a seal, eat it later, and then the bones are snowed under" {
  var world = World.new(1), most_hidden = 0
  world.strand(:seal, 1400)
  for _ in 0..640 {
    world.advance(1)
    carcass = world.habitat.shore.carcasses.get(1) else break
    most_hidden = max(most_hidden, carcass.feast.food.caches.size)
  }

  expect most_hidden > 0 and not world.habitat.shore.carcasses.has(1)
}

test "a kept-off finder brings a crowd at dawn, and in a few days the whale is common knowledge" {
  var world = World.new(1)
  world.strand(:whale, 300)
  world.advance(65)
  expect 1 <= only_carcass(world).count_informed() < 15
  expect world.ravens.any(raven => raven.errand == :displaying(1))
  expect world.ravens.count(raven => raven.errand is :wheeling) >= 9

  world.advance(45)
  feast = only_carcass(world).feast
  expect feast.receptions.count(reception => reception is :fed_in_crowd) >= 9
  expect feast.knowledge.sources.count(source => source is :followed(_, _)) >= 9

  world.advance(170)
  expect only_carcass(world).count_informed() > 150
}

test "nobody recruits to a fish, since it wouldn't go round" (seed: u8) {
  var world = World.new(seed)
  for k in 0..6 { world.strand(:fish, 200 + F32(k) * 240) }
  world.advance(62)
  expect world.ravens.all(raven => raven.errand is not :displaying(_) | :wheeling)
}

test "a wall of fog cuts followers off from their leader" {
  var clear = World.new(1)
  clear.strand(:whale, 300)
  clear.advance(79)
  var foggy = copy clear
  foggy.brush_fog(:thicken, vec2(480, 250), vec2(560, 700))
  clear.advance(22)
  foggy.advance(22)
  expect only_carcass(foggy).count_informed() < only_carcass(clear).count_informed() / 2
  lost = "Birds bound for the whale lose their leader in the fog."
  expect foggy.journal.notes.any(note => note.text == lost)
  expect not clear.journal.notes.any(note => note.text == lost)
}

test "fog keeps the owners from a seal, so that its finder feeds and tells nobody" {
  var world = World.new(1)
  world.strand(:seal, 600)
  world.brush_fog(:thicken, vec2(420, 640), vec2(780, 640))
  world.advance(79.5)
  feast = only_carcass(world).feast
  expect not feast.knowledge.has(2) and not feast.knowledge.has(3)
  expect feast.receptions.has(:fed_quietly) and feast.count_recruiters() == 0

  // It's gone before sunrise, with nobody behind it.
  world.advance(3)
  expect world.ravens.any(raven => raven.errand == :approaching(1))
  expect world.ravens.all(
    raven => raven.plan is not :follow(_, _) and raven.errand is not :following(_, _)
  )
}

test "a crowd that was called to a seal isn't taken on to a secret when the seal runs out" {
  var world = World.new(1)
  (finder, crowd) = (20, List.filled_by(20, k => 21 + k))
  world.strand(:seal, 300)
  world.strand(:orca, 1300)
  world.habitat.shore.weather(5)
  for (id, guards) in [(1, 2), (2, 0)] {
    edit feast = world.habitat.shore.carcasses[id].feast
    feast.see(finder)
    _ = feast.try_to_feed(finder, :eat, Company { guards, youngsters: 1 })
    feast.set_would_recruit(finder, true)
  }

  // The pair will have the seal's last portion for breakfast, while the crowd is on its way.
  edit seal = world.habitat.shore.carcasses[1].feast
  seal.see(0)
  while seal.food.remaining > 1 {
    _ = seal.try_to_feed(0, :eat, Company { guards: 1, youngsters: 0 })
  }

  for id in crowd { world.ravens[id].plan = :follow(finder, 1) }

  world.start_the_day()
  expect crowd.all(id => world.ravens[id].plan is not :wander)
  world.advance(25)
  expect world.ravens[finder].errand == :attending(2)
  sources = world.habitat.shore.carcasses[2].feast.knowledge.sources
  expect crowd.count(id => sources[id] is :followed(leader, _) and leader == finder) == 0
}

test "the sea strands something by itself, but only when the shore is nearly bare" {
  var bare = World.new(1), stocked = World.new(1)
  stocked.strand(:whale, 300)
  bare.advance(81)
  stocked.advance(81)
  expect bare.habitat.shore.carcasses.size == 1 and stocked.habitat.shore.carcasses.size == 1
}

test "the page opens on two recruiters' crowds, setting out for different carcasses" {
  world = World.at_opening()
  for id in 1..=2 {
    followers = world.ravens.count(
      raven => raven.errand is :following(leader, _)
        and world.ravens[leader].errand == :approaching(id)
    )
    expect followers >= 9
  }
}

test "the journal tells a seal's story in order" {
  var world = World.new(1), story = List<Text>()
  world.strand(:seal, 300)
  world.strand(:whale, 1400)  // With this on the shore, the tide brings no fog into the story.
  for _ in 0..130 {
    world.advance(1)
    for note in world.journal.notes {
      if note.tint is :orange and not story.has(note.text) { story.push(note.text) }
    }
  }

  expect story == [
    "The seal washes up at West Stack.",
    "The West Stack pair claims the seal.",
    "Inkbeak is driven off the seal. It will bring others.",
    "Sootcap wheels over the roost, calling for help with the seal.",
    "Hopeful birds stream out behind those who know the seal.",
    "Word of the seal is out: 20 youngsters know.",
    "A crowd overwhelms the West Stack pair at the seal.",
    "The seal is picked clean.",
  ]
}

test "a bird that's up before the journal's first look of the day is still noted as slipping off" {
  (smokewing, seal) = (36, 3)
  var world = world_after(250ms)
  world.brush_fog(:thicken, vec2(500, 680), vec2(500, 680))
  world.strand(:seal, 500)
  play_until(edit world, 80s)
  story = world.journal.stories[seal]
  expect story.slipped_away.has(smokewing)
  expect story.notes
      .filter(note => note.text.contains("slips off"))
      .map(note => (note.at.number, note.text))
    == [(3, "Smokewing slips off to the seal before the roost wakes.")]
}

// One different choice by one bird soon moves them all. So these figures should only change with a
// ticket that changes what the birds do.
test "five days of one world put the birds exactly where they are on record" {
  set_time_limit(5m)
  var world = World.at_opening(), places = List<Int>()
  world.advance(30)  // By night they'd all be on their perches, whatever they had done.
  world.brush_fog(:thicken, vec2(420, 640), vec2(780, 640))
  for species in Species.all {
    world.strand(species, 600)
    world.advance(day.day_seconds)
    places.push(world.ravens.sum(raven => (raven.body.at.length() * 100).to_int_clamped()))
  }

  expect places == [15875122, 13601510, 12677557, 14598197, 16091781]
}
