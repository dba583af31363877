// One carcass whose books a test writes by hand, a second at a time, while the journal looks on.
import random
import ../life/carcass { Species }
import ../life/day
import ../life/errands
import ../life/habitat { Habitat }
import ../life/journal { Journal }
import ../life/raven { Raven }
import ../life/recruiting
import ../life/story { Story }
import ../rules/census { RavenId, raven_count }
import ../rules/feast { Company, Feast, Wish }

pub const alone = Company { guards: 0, youngsters: 1 }

pub data Rehearsal { ravens: List<Raven>, habitat: Habitat, journal: Journal }

// It lies at River Mouth, whose owners are 4 and 5, and take six to overwhelm.
pub fn Rehearsal.new(species: Species) -> Rehearsal {
  var rehearsal = Rehearsal {
    ravens: List.filled_by(raven_count, id => Raven.new(id)),
    habitat: Habitat { rng: random.new(1) },
    journal: Journal.new(),
  }

  _ = rehearsal.habitat.shore.strand(species, 1000)
  rehearsal.pass(0)
  rehearsal.pass(5)
  rehearsal
}

pub fn Rehearsal.story(self) -> Story { @journal.stories[1] }

pub fn Rehearsal.pass(edit self, seconds: F32) {
  @habitat.day.advance(seconds)
  @habitat.shore.weather(seconds)
  @journal.keep_up(@ravens, @habitat)
  @journal.observe(@ravens, @habitat)
}

pub fn Rehearsal.write(edit self, change: fn(edit Feast)) {
  change(edit @habitat.shore.carcasses[1].feast)
  @pass(1)
}

pub fn Rehearsal.see(edit self, raven: RavenId) { @write((edit feast) => feast.see(raven)) }

pub fn Rehearsal.follow(edit self, raven: RavenId, leader: RavenId) {
  @write((edit feast) => feast.follow(raven, leader))
}

pub fn Rehearsal.feed(edit self, raven: RavenId, company: Company, wish: Wish = :eat) {
  @write((edit feast) => { expect feast.try_to_feed(raven, wish, company) is :served })
}

// This bird sets off on whatever it plans, while the others are still asleep.
pub fn Rehearsal.rise_next_morning(edit self, raven: RavenId) {
  @pass(day.day_seconds - @habitat.day.hour)
  recruiting.plan_the_morning(edit @ravens, edit @habitat)
  @pass(1)
  plans = @ravens.map(bird => bird.plan)
  @habitat.glimpses = @ravens.map(bird => bird.glimpse())
  errands.step(edit @ravens[raven], edit @habitat, 0.1)
  @journal.mark_slips(@ravens, plans, @habitat)
}
