import ../rules/companies { alone, alone_with_the_pair }
import ../rules/feast { Company }
import ./rehearsal { Rehearsal }

const finder = 20

// The finder has just fed at a seal whose owners are away.
fn after_a_quiet_meal() -> Rehearsal {
  var scene = Rehearsal.of(:seal)
  scene.feed(finder, alone)
  scene
}

test "a leader that feeds just ahead of its crowd isn't said to tell nobody" {
  var scene = after_a_quiet_meal()
  expect scene.notes_a_secret()
  for id in 21..41 { scene.ravens[id].begin(:following(finder, 1)) }

  expect not scene.notes_a_secret()
}

type Bystander = idle | saw_it | was_led_there | is_being_led_there | is_being_led_elsewhere

test "a meal is noted as a secret exactly when no bird has been led there" (
  bystanders: [Bystander; 3],
) {
  var scene = after_a_quiet_meal()
  for k, bystander in bystanders {
    id = finder + 1 + k
    match bystander {
      :idle => {}
      :saw_it => scene.books().see(id)
      :was_led_there => scene.books().follow(id, finder)
      :is_being_led_there => scene.ravens[id].begin(:following(finder, 1))
      :is_being_led_elsewhere => scene.ravens[id].begin(:following(50, 2))
    }
  }

  is_out = bystanders.any(bystander => bystander is :was_led_there | :is_being_led_there)
  expect scene.notes_a_secret() == not is_out
}

test "word getting out is noted once, by whichever came first, even if both came between looks" {
  (is_crowd_first, looks_between) = (each(true, false), each(true, false))
  var scene = after_a_quiet_meal()
  for is_crowd in [is_crowd_first, not is_crowd_first] {
    if looks_between { scene.pass(1) }
    edit feast = scene.books()
    if is_crowd {
      _ = feast.try_to_feed(finder, :eat, Company { guards: 0, youngsters: 12 })
    } else {
      for k in 0..20 { feast.see(finder + k) }
    }
  }

  for _ in 0..2 { scene.pass(1) }
  cause = if is_crowd_first { "a crowd has fed" } else { "20 youngsters know" }
  expect scene.story().notes.map(note => note.text).filter(text => text.starts_with("Word"))
    == ["Word of the seal is out: {cause}."]
}

test "a bird that won't recruit only keeps its find to itself until word is out" {
  (informed, ending) =
    each((19, "It keeps so small a find to itself."), (20, "So small a find isn't worth a call."))
  is_recruiting = each(false, true)
  var scene = after_a_quiet_meal()
  edit feast = scene.books()
  for k in 0..informed { feast.see(finder + k) }
  _ = feast.try_to_feed(finder, :eat, alone_with_the_pair)
  feast.set_would_recruit(finder, is_recruiting)

  decision = if is_recruiting { "It will bring others." } else { ending }
  scene.pass(1)
  expect scene.story().notes.map(note => note.text).filter(text => text.contains("driven off"))
    == ["Ashfoot is driven off the seal. {decision}"]
}

test "the list has what has meat, and the twelve last picked clean, newest stranding first" {
  var scene = Rehearsal.new()
  for _ in 0..2 { scene.strand(:fish) }

  // The first to be picked clean isn't the first that was stranded.
  for id in [3, 1, 4, 5, 6, 7, 8, 9, 10, 11, 12, 13, 14] {
    scene.strand(:fish)
    edit feast = scene.books(id)
    feast.see(0)
    for _ in 0..6 {
      _ = feast.try_to_feed(0, :eat, Company { guards: 1, youngsters: 0 })
    }

    scene.pass(0)
    expect scene.journal.listed().has(3) == (id < 14)
  }

  listed = scene.journal.listed()
  expect listed == [15, 14, 13, 12, 11, 10, 9, 8, 7, 6, 5, 4, 2, 1]

  // The listed stories outlast their bones, and the other isn't kept for ever.
  scene.pass(80)
  expect scene.habitat.shore.carcasses.keys() == [2, 15]
  expect scene.journal.listed() == listed and scene.journal.stories.size == 14
}
