import random
import ../rules/feast { Company }

const finder = 20

// The finder has just fed at a seal whose owners are away.
fn after_a_quiet_meal() -> (List<Raven>, Habitat) {
  var habitat = Habitat { rng: random.new(1) }
  id = habitat.shore.strand(:seal, 500) else panic("nothing was stranded")
  edit feast = habitat.shore.carcasses[id].feast
  feast.see(finder)
  _ = feast.try_to_feed(finder, :eat, Company { guards: 0, youngsters: 1 })
  (List.filled_by(raven_count, raven => Raven.new(raven)), habitat)
}

fn notes_a_secret(ravens: [Raven], habitat: Habitat) -> Bool {
  var journal = Journal.new()
  journal.observe(ravens, habitat)
  journal.notes.any(note => note.text.ends_with("and tells nobody."))
}

test "a leader that feeds just ahead of its crowd isn't said to tell nobody" {
  var (ravens, habitat) = after_a_quiet_meal()
  expect notes_a_secret(ravens, habitat)
  for id in 21..41 { ravens[id].begin(:following(finder, 1)) }

  expect not notes_a_secret(ravens, habitat)
}

type Bystander = idle | saw_it | was_led_there | is_being_led_there | is_being_led_elsewhere

test "a meal is noted as a secret exactly when no bird has been led there" (
  bystanders: [Bystander; 3],
) {
  var (ravens, habitat) = after_a_quiet_meal()
  for k, bystander in bystanders {
    id = finder + 1 + k
    match bystander {
      :idle => {}
      :saw_it => habitat.shore.carcasses[1].feast.see(id)
      :was_led_there => habitat.shore.carcasses[1].feast.follow(id, finder)
      :is_being_led_there => ravens[id].begin(:following(finder, 1))
      :is_being_led_elsewhere => ravens[id].begin(:following(50, 2))
    }
  }

  is_out = bystanders.any(bystander => bystander is :was_led_there | :is_being_led_there)
  expect notes_a_secret(ravens, habitat) == not is_out
}
