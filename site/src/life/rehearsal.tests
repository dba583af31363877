// A scene that a test sets by hand. The birds stay on their perches unless it moves them, and it
// writes their doings into the books, while the journal looks on.
import random
import ../rules/census { RavenId, raven_count }
import ../rules/companies { alone_with_the_pair }
import ../rules/feast { Company, Feast, Wish }
import ./carcass { Species }
import ./day
import ./errands
import ./habitat { Habitat }
import ./journal { Journal }
import ./raven { Raven }
import ./recruiting
import ./story { Story }

pub data Rehearsal { ravens: List<Raven>, habitat: Habitat, journal: Journal }

// The shore is bare, and it's first light on Day 1.
pub fn Rehearsal.new() -> Rehearsal {
  ravens = List.filled_by(raven_count, id => Raven.new(id))
  habitat = Habitat { rng: random.new(1), glimpses: ravens.map(raven => raven.glimpse()) }
  Rehearsal { ravens, habitat, journal: Journal.new() }
}

// The same, five seconds later, with one carcass ashore.
pub fn Rehearsal.of(species: Species) -> Rehearsal {
  var scene = Rehearsal.new()
  scene.strand(species)
  scene.pass(5)
  scene
}

// By default it lies at River Mouth, whose owners are 4 and 5, and take six to overwhelm.
pub fn Rehearsal.strand(edit self, species: Species, x: F32 = 1000) -> ignorable Int {
  id = @habitat.shore.strand(species, x) else panic("nothing was stranded")
  @journal.witness(:after_stranding, @ravens, @habitat)
  id
}

// Here and below, `at` is a carcass's id, and the first to be stranded has 1.
pub fn Rehearsal.books(self, at: Int = 1) -> edit Feast { @habitat.shore.carcasses[at].feast }

pub fn Rehearsal.story(self, at: Int = 1) -> Story { @journal.stories[at] }

// One step, in which no bird moves but the `mover`. The journal looks as it begins, unless it's
// very short.
pub fn Rehearsal.pass(edit self, seconds: F32, mover: RavenId? = none) {
  @journal.witness(:before_step(0.0, seconds), @ravens, @habitat)
  @habitat.day.advance(seconds)
  @habitat.shore.weather(seconds)
  plans = @ravens.map(raven => raven.plan)
  if mover is some(id) { errands.step(edit @ravens[id], edit @habitat, seconds) }
  @journal.witness(:after_step(plans), @ravens, @habitat)
}

// These four take a second each.
pub fn Rehearsal.see(edit self, raven: RavenId, at: Int = 1) {
  @books(at).see(raven)
  @pass(1)
}

pub fn Rehearsal.follow(edit self, raven: RavenId, leader: RavenId) {
  @books().follow(raven, leader)
  @pass(1)
}

pub fn Rehearsal.feed(edit self, raven: RavenId, company: Company, at: Int = 1, wish: Wish = :eat) {
  @books(at).see(raven)
  expect @books(at).try_to_feed(raven, wish, company) is :served
  @pass(1)
}

// The pair drives a youngster off, and it decides to recruit.
pub fn Rehearsal.keep_off(edit self, raven: RavenId, at: Int = 1) {
  @books(at).see(raven)
  expect @books(at).try_to_feed(raven, :eat, alone_with_the_pair) is :kept_off
  @books(at).set_would_recruit(raven, true)
  @pass(1)
}

pub fn Rehearsal.plan_the_morning(edit self) {
  recruiting.plan_the_morning(edit @ravens, edit @habitat)
}

pub fn Rehearsal.wait_for_first_light(edit self) {
  @pass(day.day_seconds - @habitat.day.hour)
  @plan_the_morning()
}

// A second later this bird sets off on whatever it plans, while the others are still asleep.
pub fn Rehearsal.rise(edit self, raven: RavenId) {
  @pass(1)
  @pass(0.1, mover: raven)
}

// Whether a journal that came upon the scene now would say that a bird has a secret.
pub fn Rehearsal.notes_a_secret(self) -> Bool {
  var afresh = Rehearsal { ..self, journal: Journal.new() }
  afresh.journal.witness(:after_stranding, @ravens, @habitat)
  afresh.pass(1)
  secrets = afresh.journal.stories.values()
    .flat_map(story => story.notes)
    .filter(note => tells_of_a_secret(note.text))
  expect secrets.all(note => note.text.ends_with("and tells nobody."))
  not secrets.is_empty()
}

pub fn tells_of_a_secret(note: Str) -> Bool {
  note.contains("slips off") or note.contains("tells nobody")
}
