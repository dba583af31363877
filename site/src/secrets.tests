// A quiet meal is a secret until word of the carcass is out. These follow that from the books to
// the birds' plans, the cards, the notes and a watched bird's portrait.
import ./life/calling
import ./life/carcass { Species }
import ./life/day
import ./life/raven { Plan }
import ./life/rehearsal { Rehearsal, tells_of_a_secret }
import ./life/world { World }
import ./page/ledger
import ./page/portrait { Portrait }
import ./rules/census { RavenId }
import ./rules/companies { alone }
import ./rules/feast { Company }

const finder = 20
const caller = 21

// Both owners know of it, and so do this many youngsters, from the finder on.
fn wash_up(edit scene: Rehearsal, species: Species, informed: Int) -> Int {
  id = scene.strand(species)
  scene.pass(5)
  for owner in scene.habitat.shore.carcasses[id].territory().pair() { scene.books(id).see(owner) }
  for k in 0..informed { scene.books(id).see(finder + k) }
  id
}

// The caller goes on until it has won all that it can.
fn call(edit scene: Rehearsal, raven: RavenId, id: Int) {
  scene.keep_off(raven, at: id)
  scene.ravens[raven].begin(:displaying(id))
  for _ in 0..2000 {
    calling.win_followers(edit scene.ravens, edit scene.habitat, 1)
  }
}

// A caller only wants so many, so a test of who will listen leaves few in earshot.
fn send_out_all_but(edit scene: Rehearsal, listeners: [Int]) {
  for edit raven in scene.ravens {
    if not listeners.has(raven.id) { raven.begin(:searching(raven.body.at)) }
  }
}

// The status of the first carcass that was stranded.
fn status(scene: Rehearsal) -> Text {
  ledger.entries(scene.habitat.shore).first_where(entry => entry.id == 1)?.status
    else panic("no card")
}

fn memory(scene: Rehearsal, raven: RavenId) -> Text {
  Portrait.of(scene.ravens[raven], scene.habitat.shore).memories[0].text
}

test "left alone, the opening's whale is never noted as a secret" {
  set_time_limit(5m)
  frame = each(F32(1.0 / 60.0), F32(4.0 / 60.0), F32(0.25))
  var world = World.at_opening()
  while world.habitat.shore.carcasses[1].has_meat() {
    for note in world.journal.notes {
      expect not (note.text.contains("whale") and tells_of_a_secret(note.text))
    }

    world.advance(frame)
  }
}

test "a seal that nineteen youngsters and both owners know of is still a secret" {
  var scene = Rehearsal.new()
  seal = wash_up(edit scene, :seal, 19)
  scene.feed(finder, alone, at: seal)
  expect status(scene) == "Kept secret" and scene.notes_a_secret()
  expect memory(scene, finder) == "Saw the seal for itself. Fed, and keeps it secret."

  scene.plan_the_morning()
  expect scene.ravens[finder].plan == :slip_away(seal)
  expect scene.ravens[finder].rises_at < day.sunrise
}

test "a twentieth youngster ends the secret, whether it comes before the meal or after" {
  informed = each(19, 20)
  var scene = Rehearsal.new()
  seal = wash_up(edit scene, :seal, informed)
  scene.feed(finder, alone, at: seal)
  scene.books(seal).see(finder + 19)
  expect status(scene) == "Word is spreading" and not scene.notes_a_secret()
  expect memory(scene, finder) == "Saw the seal for itself. Fed, but it's no secret."

  scene.plan_the_morning()
  expect scene.ravens[finder].plan == :revisit(seal)
  expect scene.ravens[finder].rises_at > day.sunrise

  // A hopeful bird still only picks one that fed in a crowd.
  expect scene.ravens.all(raven => raven.plan is not :follow(_, _))
}

test "a bird that has planned to slip away still does if word gets out before it leaves" {
  var scene = Rehearsal.new()
  seal = wash_up(edit scene, :seal, 19)
  scene.feed(finder, alone, at: seal)
  scene.wait_for_first_light()
  scene.books(seal).see(finder + 19)
  scene.rise(finder)
  expect scene.ravens[finder].errand == :approaching(seal)
}

test "word being out doesn't change the card of a carcass that nobody has fed at" {
  var scene = Rehearsal.new()
  _ = wash_up(edit scene, :seal, 20)
  expect status(scene) == "Unguarded"
}

test "six that fed together have no secret, even once each of them has fed there alone" {
  var scene = Rehearsal.new()
  walrus = wash_up(edit scene, :walrus, 6)
  for company in [Company { guards: 2, youngsters: 6 }, alone] {
    for k in 0..6 {
      scene.feed(finder + k, company, at: walrus)
      expect status(scene) == "Word is spreading" and not scene.notes_a_secret()
    }
  }

  scene.plan_the_morning()
  expect scene.ravens[finder..finder + 6].all(raven => raven.plan == :revisit(walrus))
}

test "a quiet meal at a well-known whale doesn't keep a bird from a call, but a secret seal does" {
  var scene = Rehearsal.new()
  (whale, seal) = (wash_up(edit scene, :whale, 30), wash_up(edit scene, :seal, 0))
  orca = wash_up(edit scene, :orca, 0)
  (free, keeper, kept_off) = (finder, finder + 1, 100)
  scene.feed(free, alone, at: whale)
  scene.feed(keeper, alone, at: whale)
  scene.feed(keeper, alone, at: seal)

  send_out_all_but(edit scene, [free, keeper])
  call(edit scene, kept_off, orca)
  expect scene.ravens[free].plan == :follow(kept_off, orca)
  expect scene.ravens[keeper].plan == :wander

  scene.plan_the_morning()
  expect scene.ravens[free].plan == :follow(kept_off, orca)
  expect scene.ravens[keeper].plan == :slip_away(seal)
}

test "a call over the roost doesn't end another bird's secret" {
  var scene = Rehearsal.new()
  seal = wash_up(edit scene, :seal, 5)
  scene.feed(finder, alone, at: seal)
  call(edit scene, caller, seal)
  scene.plan_the_morning()
  expect scene.ravens[finder].plan == :slip_away(seal)
  expect scene.ravens[finder].rises_at < day.sunrise
  expect scene.ravens.count(raven => raven.plan == :follow(caller, seal)) >= 13
  expect scene.ravens.all(raven => raven.plan != :follow(finder, seal))
}

type Few = Int where 0 <= it < 6
type Informed = Int where 6 <= it <= 21

type Event =
  | youngster_sees
  | resident_sees(Few)
  | owner_feeds(crowd: Bool)
  | youngster_feeds(Few, crowd: Bool)
  | youngster_is_kept_off(Few)

test "whatever came before or after a quiet meal, it's a secret exactly until word is out" (
  at_first: Informed,
  events: List<Event>,
) {
  var scene = Rehearsal.new(), informed = Int(at_first), has_crowd_fed = false
  (whale, orca) = (wash_up(edit scene, :whale, informed), wash_up(edit scene, :orca, 0))
  scene.feed(finder, alone, at: whale)
  for event in events {
    match event {
      :youngster_sees => {
        informed = min(informed + 1, 50)
        scene.books(whale).see(finder + informed - 1)
      }
      :resident_sees(id) => scene.books(whale).see(id)
      :owner_feeds(crowd) =>
        scene.feed(4, Company { guards: 1, youngsters: if crowd { 6 } else { 5 } }, at: whale)
      :youngster_feeds(k, crowd) => {
        company = Company { guards: 0, youngsters: if crowd { 6 } else { 5 } }
        scene.feed(finder + k, company, at: whale)
        has_crowd_fed = has_crowd_fed or crowd
      }
      :youngster_is_kept_off(k) => scene.keep_off(finder + k, at: whale)
    }
  }

  if scene.books(whale).receptions[finder] is not :fed_quietly {
    scene.feed(finder, alone, at: whale)
  }

  for k in 0..6 { scene.books(whale).set_would_recruit(finder + k, false) }

  is_secret = not has_crowd_fed and informed < 20
  expect status(scene) == if is_secret { "Kept secret" } else { "Word is spreading" }
  expect memory(scene, finder)
    .ends_with(if is_secret { "Fed, and keeps it secret." } else { "Fed, but it's no secret." })
  expect scene.notes_a_secret() == is_secret

  var morning = copy scene
  morning.plan_the_morning()
  expect morning.ravens[finder].plan
    == if is_secret { Plan.slip_away(whale) } else { Plan.revisit(whale) }
  expect (morning.ravens[finder].rises_at < day.sunrise) == is_secret

  send_out_all_but(edit scene, [finder])
  call(edit scene, 100, orca)
  expect (scene.ravens[finder].plan == :follow(100, orca)) == not is_secret
}
