// A quiet meal is a secret until word of the carcass is out. These follow that from the books to
// the birds' plans, the cards, the notes and a watched bird's portrait.
import random
import ./life/carcass { Species }
import ./life/day
import ./life/errands
import ./life/habitat { Habitat }
import ./life/journal { Journal }
import ./life/raven { Plan, Raven }
import ./life/recruiting
import ./life/world { World }
import ./page/ledger
import ./page/portrait { Portrait }
import ./rules/census { RavenId, raven_count, resident_count }
import ./rules/feast { Company }

const finder = 20
const caller = 21
const alone = Company { guards: 0, youngsters: 1 }
const alone_with_the_pair = Company { guards: 2, youngsters: 1 }

// The birds are all on their perches, and a test writes their day into the books by hand.
data Evening { ravens: List<Raven>, habitat: Habitat }

fn Evening.new() -> Evening {
  Evening {
    ravens: List.filled_by(raven_count, id => Raven.new(id)),
    habitat: Habitat { rng: random.new(1) },
  }
}

// Both owners know of it, and so do this many youngsters, from the finder on. It takes six to
// overwhelm the pair.
fn Evening.strand(edit self, species: Species, informed: Int) -> Int {
  id = @habitat.shore.strand(species, 1000) else panic("nothing was stranded")
  @habitat.shore.weather(5)
  edit carcass = @habitat.shore.carcasses[id]
  for owner in carcass.territory().pair() { carcass.feast.see(owner) }
  for k in 0..informed { carcass.feast.see(finder + k) }
  id
}

fn Evening.try_to_feed(edit self, raven: RavenId, id: Int, company: Company) {
  edit feast = @habitat.shore.carcasses[id].feast
  feast.see(raven)
  _ = feast.try_to_feed(raven, :eat, company)
  feast.set_would_recruit(raven, true)
}

// The caller goes on until it has won all that it can.
fn Evening.call(edit self, raven: RavenId, id: Int) {
  @try_to_feed(raven, id, alone_with_the_pair)
  @ravens[raven].begin(:displaying(id))
  for _ in 0..2000 { recruiting.win_followers(edit @ravens, edit @habitat, 1) }
}

// A caller only wants so many, so a test of who will listen leaves few in earshot.
fn Evening.send_out_all_but(edit self, listeners: [Int]) {
  for edit raven in @ravens {
    if not listeners.has(raven.id) { raven.begin(:searching(raven.body.at)) }
  }
}

fn Evening.plan(edit self) { recruiting.plan_the_morning(edit @ravens, edit @habitat) }

// The status of the first carcass that was stranded.
fn Evening.status(self) -> Text {
  ledger.entries(@habitat.shore).first_where(entry => entry.id == 1)?.status else panic("no card")
}

fn Evening.memory(self, raven: RavenId) -> Text {
  Portrait.of(@ravens[raven], @habitat.shore).memories[0].text
}

fn Evening.notes_a_secret(self) -> Bool {
  var journal = Journal.new()
  journal.observe(@ravens, @habitat)
  journal.notes.any(note => tells_of_a_secret(note.text))
}

fn tells_of_a_secret(note: Str) -> Bool {
  note.contains("slips off") or note.contains("tells nobody")
}

test "left alone, the opening's whale is never noted as a secret" {
  set_time_limit(5m)
  frame = each(F32(1.0 / 60.0), F32(4.0 / 60.0), F32(0.25))
  var world = World.at_opening()
  while world.habitat.shore.carcasses[1].has_meat() {
    for note in world.journal.notes {
      expect not (note.text.contains("whale") and tells_of_a_secret(note.text))
    }

    world.advance(frame)
  }
}

test "a seal that nineteen youngsters and both owners know of is still a secret" {
  var evening = Evening.new()
  seal = evening.strand(:seal, 19)
  evening.try_to_feed(finder, seal, alone)
  expect evening.status() == "Kept secret" and evening.notes_a_secret()
  expect evening.memory(finder) == "Saw the seal for itself. Fed, and keeps it secret."

  evening.plan()
  expect evening.ravens[finder].plan == :slip_away(seal)
  expect evening.ravens[finder].rises_at < day.sunrise
}

test "a twentieth youngster ends the secret, whether it comes before the meal or after" {
  informed = each(19, 20)
  var evening = Evening.new()
  seal = evening.strand(:seal, informed)
  evening.try_to_feed(finder, seal, alone)
  evening.habitat.shore.carcasses[seal].feast.see(finder + 19)
  expect evening.status() == "Word is spreading" and not evening.notes_a_secret()
  expect evening.memory(finder) == "Saw the seal for itself. Fed, but it's no secret."

  evening.plan()
  expect evening.ravens[finder].plan == :revisit(seal)
  expect evening.ravens[finder].rises_at > day.sunrise

  // A hopeful bird still only picks one that fed in a crowd.
  expect evening.ravens.all(raven => raven.plan is not :follow(_, _))
}

test "a bird that has planned to slip away still does if word gets out before it leaves" {
  var evening = Evening.new()
  seal = evening.strand(:seal, 19)
  evening.try_to_feed(finder, seal, alone)
  evening.plan()
  evening.habitat.shore.carcasses[seal].feast.see(finder + 19)
  evening.habitat.glimpses = evening.ravens.map(raven => raven.glimpse())
  evening.habitat.day.advance(1)
  errands.step(edit evening.ravens[finder], edit evening.habitat, 0.1)
  expect evening.ravens[finder].errand == :approaching(seal)
}

test "word being out doesn't change the card of a carcass that nobody has fed at" {
  var evening = Evening.new()
  _ = evening.strand(:seal, 20)
  expect evening.status() == "Unguarded"
}

test "six that fed together have no secret, even once each of them has fed there alone" {
  var evening = Evening.new()
  walrus = evening.strand(:walrus, 6)
  for company in [Company { guards: 2, youngsters: 6 }, alone] {
    for k in 0..6 {
      evening.try_to_feed(finder + k, walrus, company)
      expect evening.status() == "Word is spreading" and not evening.notes_a_secret()
    }
  }

  evening.plan()
  expect evening.ravens[finder..finder + 6].all(raven => raven.plan == :revisit(walrus))
}

test "a quiet meal at a well-known whale doesn't keep a bird from a call, but a secret seal does" {
  var evening = Evening.new()
  (whale, seal) = (evening.strand(:whale, 30), evening.strand(:seal, 0))
  orca = evening.strand(:orca, 0)
  (free, keeper, kept_off) = (finder, finder + 1, 100)
  evening.try_to_feed(free, whale, alone)
  evening.try_to_feed(keeper, whale, alone)
  evening.try_to_feed(keeper, seal, alone)

  evening.send_out_all_but([free, keeper])
  evening.call(kept_off, orca)
  expect evening.ravens[free].plan == :follow(kept_off, orca)
  expect evening.ravens[keeper].plan == :wander

  evening.plan()
  expect evening.ravens[free].plan == :follow(kept_off, orca)
  expect evening.ravens[keeper].plan == :slip_away(seal)
}

test "a call over the roost doesn't end another bird's secret" {
  var evening = Evening.new()
  seal = evening.strand(:seal, 5)
  evening.try_to_feed(finder, seal, alone)
  evening.call(caller, seal)
  evening.plan()
  expect evening.ravens[finder].plan == :slip_away(seal)
  expect evening.ravens[finder].rises_at < day.sunrise
  expect evening.ravens.count(raven => raven.plan == :follow(caller, seal)) >= 13
  expect evening.ravens.all(raven => raven.plan != :follow(finder, seal))
}

type Few = Int where 0 <= it < 6
type Informed = Int where 6 <= it <= 21

type Event =
  | youngster_sees
  | resident_sees(Few)
  | owner_feeds(crowd: Bool)
  | youngster_feeds(Few, crowd: Bool)
  | youngster_is_kept_off(Few)

test "whatever came before or after a quiet meal, it's a secret exactly until word is out" (
  at_first: Informed,
  events: List<Event>,
) {
  var evening = Evening.new(), informed = Int(at_first), has_crowd_fed = false
  (whale, orca) = (evening.strand(:whale, informed), evening.strand(:orca, 0))
  evening.try_to_feed(finder, whale, alone)
  for event in events {
    match event {
      :youngster_sees => {
        informed = min(informed + 1, 50)
        evening.habitat.shore.carcasses[whale].feast.see(finder + informed - 1)
      }
      :resident_sees(id) => evening.habitat.shore.carcasses[whale].feast.see(id)
      :owner_feeds(crowd) =>
        evening.try_to_feed(4, whale, Company { guards: 1, youngsters: if crowd { 6 } else { 5 } })
      :youngster_feeds(k, crowd) => {
        company = Company { guards: 0, youngsters: if crowd { 6 } else { 5 } }
        evening.try_to_feed(finder + k, whale, company)
        has_crowd_fed = has_crowd_fed or crowd
      }
      :youngster_is_kept_off(k) => evening.try_to_feed(finder + k, whale, alone_with_the_pair)
    }
  }

  if evening.habitat.shore.carcasses[whale].feast.receptions[finder] is not :fed_quietly {
    evening.try_to_feed(finder, whale, alone)
  }

  for k in 0..6 {
    evening.habitat.shore.carcasses[whale].feast.set_would_recruit(finder + k, false)
  }

  is_secret = not has_crowd_fed and informed < 20
  expect evening.status() == if is_secret { "Kept secret" } else { "Word is spreading" }
  expect evening.memory(finder)
    .ends_with(if is_secret { "Fed, and keeps it secret." } else { "Fed, but it's no secret." })
  expect evening.notes_a_secret() == is_secret

  var morning = copy evening
  morning.plan()
  expect morning.ravens[finder].plan
    == if is_secret { Plan.slip_away(whale) } else { Plan.revisit(whale) }
  expect (morning.ravens[finder].rises_at < day.sunrise) == is_secret

  evening.send_out_all_but([finder])
  evening.call(100, orca)
  expect (evening.ravens[finder].plan == :follow(100, orca)) == not is_secret
}
