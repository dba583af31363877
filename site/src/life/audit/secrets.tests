// A quiet meal is a secret until word is out. This remembers for itself when that was, from the
// meals that it has watched and the birds that know.
import ../../rules/census { RavenId, resident_count }
import ../carcass { Carcass }
import ../day
import ../raven { Raven }
import ./feeding { count_crowd, has_eaten, has_picked_up }
import ./step { Step, Tally }

// The carcasses that word is out of.
pub type Secrets { ended: Set<Int> }

pub fn Secrets.new() -> Secrets { Secrets { ended: Set() } }

// Plans, answers and notes all come before any bird moves, so they go by what was out by then.
pub fn Secrets.audit(edit self, step: Step, edit tally: Tally) {
  is_morning = step.after.habitat.day.number > step.before.habitat.day.number
  for (was, now) in step.ravens()[resident_count..] {
    if is_morning {
      @audit_morning(step, now, edit tally)
    } else if now.plan != was.plan and now.plan is not :wander {
      expect now.plan is :follow(_, _) and not @has_a_secret(step, now.id)
    }
  }

  @audit_notes(step)
  for id, carcass in step.after.habitat.shore.carcasses {
    if not @ended.has(id) and gets_out(step, carcass) { @ended.add(id) }
  }
}

fn gets_out(step: Step, carcass: Carcass) -> Bool {
  youngsters = step.ravens()[resident_count..].list()
  crowd = count_crowd(step, carcass)
  is_any_served = youngsters.any(
    ((was, now)) => was.errand == :attending(carcass.id)
      and (has_eaten(was, now) or has_picked_up(was, now))
  )
  (is_any_served and crowd.youngsters >= crowd.needed)
    or youngsters.count(((_, now)) => carcass.feast.knowledge.has(now.id)) >= 20
}

fn has_fed_quietly(raven: RavenId, carcass: Carcass) -> Bool {
  carcass.has_meat() and carcass.feast.receptions[raven] is :fed_quietly
}

fn Secrets.has_a_secret(self, step: Step, raven: RavenId) -> Bool {
  step.before.habitat.shore.carcasses.any(
    (id, carcass) => has_fed_quietly(raven, carcass) and not @ended.has(id)
  )
}

// A youngster is up before the sun exactly when it has a secret, and no crowd to lead.
fn Secrets.audit_morning(self, step: Step, raven: Raven, edit tally: Tally) {
  carcasses = step.before.habitat.shore.carcasses
  is_leading =
    carcasses.any((_, carcass) => carcass.has_meat() and carcass.feast.is_recruiting(raven.id))
  is_early = raven.rises_at < day.sunrise
  expect is_early == (@has_a_secret(step, raven.id) and not is_leading)
  if raven.plan is :slip_away(id) { expect not @ended.has(id) }

  if is_early {
    tally.slipped_away += 1
  } else if not is_leading and carcasses.any((_, carcass) => has_fed_quietly(raven.id, carcass)) {
    tally.secrets_ended += 1
  }
}

fn Secrets.audit_notes(self, step: Step) {
  for note in step.after.journal.notes {
    if step.before.journal.notes.has(note) or not note.text.contains("tells nobody") { continue }
    expect step.before.habitat.shore.carcasses.any(
      (id, carcass) => carcass.tint == note.tint
        and note.text.contains(carcass.species.name)
        and not @ended.has(id)
    )
  }
}
