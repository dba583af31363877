import ../life/rehearsal { Rehearsal }
import ../life/world { World }
import ../rules/companies { alone }
import ../rules/feast { Company }
import ../rules/food { Cache, Spot }

const owner = 4
const mate = 5

// These are Ashfoot, Sootquill and Inkcap.
const a = 20
const b = 21
const c = 22

fn shares(story: Story) -> List<Size> { Share.all.map(share => share.of(story)) }

// Each bird, its leader, and how many learned through it.
fn tree(story: Story) -> List<(RavenId, RavenId?, Size)> {
  knowers(story).map(bird => (bird.id, bird.leader, bird.through))
}

test "the opening's whale has the story of its first day" {
  story = World.at_opening().journal.stories[1]
  expect knowers(story).map(bird => "{name_of(bird.id)}, {bird.learned}, {bird.portions}") == [
    "Hugin, Day 1 · Dawn, 8",
    "Munin, Day 1 · Dawn, 7",
    "Jetwing, Day 1 · Daylight, 0",
    "Cragbill, Day 1 · Daylight, 0",
    "Duskwing, Day 1 · Daylight, 0",
  ]
  expect knowers(story).all(bird => bird.leader is none and not bird.has_slipped_away)
  expect knowers(story).map(bird => bird.has_called) == [false, false, true, true, false]
  expect shares(story) == [15, 0, 0, 1485]
  expect how_the_finder_fared(story)
    == "The finder, Jetwing, took 0, against an average of 0.0 for the 2 other youngsters that know."
  expect story.notes.size == 5 and story.notes[3].at.label() == "Day 1 · Dusk"
  expect story.notes[3].text == "Jetwing wheels over the roost, calling for help with the whale."
}

test "left alone for four days, the opening's whale has this whole story" {
  var world = World.at_opening()
  for _ in 0..3200 { world.advance(0.1) }
  story = world.journal.stories[1]
  expect shares(story) == [46, 0, 1454, 0]
  saw = informed(story).count(raven => story.learnings[raven].leader is none)
  expect (saw, informed(story).size - saw) == (5, 175)
  expect how_the_finder_fared(story)
    == "The finder, Jetwing, took 11, against an average of 8.1 for the 179 other youngsters that know."
  expect story.notes.map(note => "{note.at.label()}: {note.text}") == [
    "Day 1 · Dawn: The whale washes up at West Stack.",
    "Day 1 · Dawn: The West Stack pair claims the whale.",
    "Day 1 · Daylight: Jetwing is driven off the whale. It will bring others.",
    "Day 1 · Dusk: Jetwing wheels over the roost, calling for help with the whale.",
    "Day 2 · Dawn: Hopeful birds stream out behind those who know the whale.",
    "Day 2 · Daylight: Word of the whale is out: 20 youngsters know.",
    "Day 2 · Daylight: A crowd overwhelms the West Stack pair at the whale.",
    "Day 3 · Dawn: Hopeful birds stream out behind those who know the whale.",
    "Day 3 · Daylight: The whale is common knowledge.",
    "Day 4 · Dawn: Hopeful birds stream out behind those who know the whale.",
    "Day 5 · Dawn: Hopeful birds stream out behind those who know the whale.",
    "Day 5 · Daylight: The whale is picked clean.",
  ]
}

test "a secret seal's finder is tailed, and digging up its portion changes no figure" {
  var seal = Rehearsal.of(:seal)
  spot = Spot { x: 900, y: 500 }
  seal.see(owner)
  for _ in 0..2 { seal.feed(owner, Company { guards: 1, youngsters: 0 }) }
  seal.see(a)
  for _ in 0..3 { seal.feed(a, alone) }
  seal.feed(a, alone, wish: :hide(spot))
  seal.wait_for_first_light()
  seal.rise(a)
  seal.follow(b, a)
  seal.follow(c, b)
  seal.feed(b, alone)

  story = seal.story()
  expect shares(story) == [2, 5, 0, 73]
  expect tree(story) == [(owner, none, 0), (a, none, 2), (b, some(a), 1), (c, some(b), 0)]
  expect knowers(story).map(bird => bird.has_slipped_away) == [false, true, false, false]
  expect how_the_finder_fared(story)
    == "The finder, Ashfoot, took 4, against an average of 0.5 for the 2 other youngsters that know."

  expect seal.books().dig_up(Cache { owner: a, spot })
  seal.pass(1)
  expect seal.story() == story
}

test "six that feed together put word of a walrus out, and twenty don't put it out again" {
  var walrus = Rehearsal.of(:walrus)
  for k in 0..6 { walrus.see(a + k) }
  for _ in 0..2 { walrus.feed(a, alone) }
  for k in 0..6 { walrus.feed(a + k, Company { guards: 2, youngsters: 6 }) }
  for k in 6..20 { walrus.see(a + k) }

  expect shares(walrus.story()) == [0, 2, 6, 212]
  expect walrus.story().notes.map(note => note.text).filter(text => text.starts_with("Word"))
    == ["Word of the walrus is out: a crowd has fed."]
}

test "a youngster that follows an owner's mate is the finder, and residents aren't counted" {
  var orca = Rehearsal.of(:orca)
  orca.see(owner)
  orca.follow(mate, owner)
  expect how_the_finder_fared(orca.story()) == "No youngster has found it yet."

  orca.follow(a, mate)
  expect tree(orca.story()) == [(owner, none, 1), (mate, some(owner), 1), (a, some(mate), 0)]
  expect how_the_finder_fared(orca.story())
    == "The finder, Ashfoot, took 0. No other youngster knows."
}

test "the finder is the first to learn, whatever its number, and a half rounds up" {
  var seal = Rehearsal.of(:seal)
  for raven in [c, a, b, 30, 31] { seal.see(raven) }
  seal.feed(a, alone)
  expect how_the_finder_fared(seal.story())
    == "The finder, Inkcap, took 0, against an average of 0.3 for the 4 other youngsters that know."
}

test "a fish that its owners ate keeps its story, when its bones are gone and its color is reused" {
  var fish = Rehearsal.of(:fish)
  for raven in [owner, mate] {
    fish.see(raven)
    for _ in 0..3 { fish.feed(raven, Company { guards: 2, youngsters: 0 }) }
  }

  story = fish.story()
  expect shares(story) == [6, 0, 0, 0] and how_the_finder_fared(story) == "No youngster found it."

  fish.pass(75)
  seal = fish.strand(:seal)
  fish.books(seal).see(a)
  fish.pass(5)
  expect fish.habitat.shore.carcasses.keys() == [seal]
  expect fish.story(seal).tint == story.tint and fish.story() == story
}
