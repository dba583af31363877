import random
import ../rules/feast { Company }

const finder = 20

// The finder has just fed at a seal whose owners are away.
fn after_a_quiet_meal() -> (List<Raven>, Habitat) {
  var habitat = Habitat { rng: random.new(1) }
  id = habitat.shore.strand(:seal, 500) else panic("nothing was stranded")
  edit feast = habitat.shore.carcasses[id].feast
  feast.see(finder)
  _ = feast.try_to_feed(finder, :eat, Company { guards: 0, youngsters: 1 })
  (List.filled_by(raven_count, raven => Raven.new(raven)), habitat)
}

fn notes_a_secret(ravens: [Raven], habitat: Habitat) -> Bool {
  var journal = Journal.new()
  journal.observe(ravens, habitat)
  journal.notes.any(note => note.text.ends_with("and tells nobody."))
}

test "a leader that feeds just ahead of its crowd isn't said to tell nobody" {
  var (ravens, habitat) = after_a_quiet_meal()
  expect notes_a_secret(ravens, habitat)
  for id in 21..41 { ravens[id].begin(:following(finder, 1)) }

  expect not notes_a_secret(ravens, habitat)
}

type Bystander = idle | saw_it | was_led_there | is_being_led_there | is_being_led_elsewhere

test "a meal is noted as a secret exactly when no bird has been led there" (
  bystanders: [Bystander; 3],
) {
  var (ravens, habitat) = after_a_quiet_meal()
  for k, bystander in bystanders {
    id = finder + 1 + k
    match bystander {
      :idle => {}
      :saw_it => habitat.shore.carcasses[1].feast.see(id)
      :was_led_there => habitat.shore.carcasses[1].feast.follow(id, finder)
      :is_being_led_there => ravens[id].begin(:following(finder, 1))
      :is_being_led_elsewhere => ravens[id].begin(:following(50, 2))
    }
  }

  is_out = bystanders.any(bystander => bystander is :was_led_there | :is_being_led_there)
  expect notes_a_secret(ravens, habitat) == not is_out
}

test "word getting out is noted once, by whichever came first, even if both came between looks" {
  (is_crowd_first, looks_between) = (each(true, false), each(true, false))
  var (ravens, habitat) = after_a_quiet_meal()
  var journal = Journal.new()
  for is_crowd in [is_crowd_first, not is_crowd_first] {
    if looks_between { journal.observe(ravens, habitat) }
    edit feast = habitat.shore.carcasses[1].feast
    if is_crowd {
      _ = feast.try_to_feed(finder, :eat, Company { guards: 0, youngsters: 12 })
    } else {
      for k in 0..20 { feast.see(finder + k) }
    }
  }

  for _ in 0..2 { journal.observe(ravens, habitat) }
  cause = if is_crowd_first { "a crowd has fed" } else { "20 youngsters know" }
  expect journal.notes.map(note => note.text).filter(text => text.starts_with("Word"))
    == ["Word of the seal is out: {cause}."]
}

test "a bird that won't recruit only keeps its find to itself until word is out" {
  (informed, ending) =
    each((19, "It keeps so small a find to itself."), (20, "So small a find isn't worth a call."))
  is_recruiting = each(false, true)
  var (ravens, habitat) = after_a_quiet_meal()
  edit feast = habitat.shore.carcasses[1].feast
  for k in 0..informed { feast.see(finder + k) }
  _ = feast.try_to_feed(finder, :eat, Company { guards: 2, youngsters: 1 })
  feast.set_would_recruit(finder, is_recruiting)

  decision = if is_recruiting { "It will bring others." } else { ending }
  expect describe(:driven_off, habitat.shore.carcasses[1], ravens, habitat)
    == "Ashfoot is driven off the seal. {decision}"
}

test "the list has what has meat, and the twelve last picked clean, newest stranding first" {
  var habitat = Habitat { rng: random.new(1) }, journal = Journal.new()
  ravens = List.filled_by(raven_count, raven => Raven.new(raven))
  for _ in 0..2 { _ = habitat.shore.strand(:fish, 500) }

  // The first to be picked clean isn't the first that was stranded.
  for id in [3, 1, 4, 5, 6, 7, 8, 9, 10, 11, 12, 13, 14] {
    _ = habitat.shore.strand(:fish, 500)
    edit feast = habitat.shore.carcasses[id].feast
    feast.see(0)
    for _ in 0..6 {
      _ = feast.try_to_feed(0, :eat, Company { guards: 1, youngsters: 0 })
    }

    journal.keep_up(ravens, habitat)
    expect journal.listed().has(3) == (id < 14)
  }

  listed = journal.listed()
  expect listed == [15, 14, 13, 12, 11, 10, 9, 8, 7, 6, 5, 4, 2, 1]

  // The listed stories outlast their bones, and the other isn't kept for ever.
  habitat.shore.weather(80)
  journal.keep_up(ravens, habitat)
  expect habitat.shore.carcasses.keys() == [2, 15]
  expect journal.listed() == listed and journal.stories.size == 14
}
