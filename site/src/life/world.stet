// The coast and its ravens. Nothing here needs a GPU, so tests can run it for days.
import random
import shading { Vec2 }
import ../rules/census { RavenId, is_resident, raven_count }
import ../rules/feast { Urge }
import ./calling
import ./carcass { Species }
import ./conduct
import ./day
import ./errands
import ./fog { Stroke }
import ./habitat { Habitat }
import ./journal { Journal }
import ./raven { Raven }
import ./recruiting
import ./tide

pub type World {
  pub readonly ravens: List<Raven>,
  pub readonly habitat: Habitat,
  pub readonly journal: Journal = Journal.new(),
  pub readonly time: F64 = 0,
}
  claim @ravens.size == raven_count and every id, raven in @ravens { raven.id == id }
  claim every raven in @ravens { conduct.keeps_the_rules(raven, @habitat.shore) }
  // A bird never calls for a carcass while it's urged to keep quiet about it.
  claim every raven in @ravens {
    if raven.errand is :displaying(id) { not conduct.is_hushed(raven.id, id, @habitat.shore) }
  }
  // Nor does it call for one that's picked clean.
  claim every raven in @ravens {
    if raven.errand is :displaying(id) { conduct.has_meat(id, @habitat.shore) }
  }
  claim conduct.is_in_order(@habitat.shore)
  claim every method { conduct.keeps_word_out(old @habitat.shore, @habitat.shore) }

pub fn World.new(seed: Int) -> World {
  var world = World {
    ravens: List.filled_by(raven_count, id => Raven.new(id)),
    habitat: Habitat { rng: random.new(seed) },
  }

  recruiting.plan_the_morning(edit world.ravens, edit world.habitat)
  world
}

pub const opening_whale_x: F32 = 250
pub const opening_seconds: F32 = day.day_seconds + 8

// A world that has already lived through its first day, so that the viewer arrives just as
// yesterday's finders lead their crowds out. The seed is one with which both carcasses are found.
pub fn World.at_opening() -> World {
  var world = World.new(22)
  world.strand(:whale, opening_whale_x)
  world.strand(:walrus, 1290)
  world.advance(opening_seconds)
  world
}

// Returns false if the shore has no room.
pub fn World.strand(edit self, species: Species, x: F32) -> ignorable Bool {
  claim conduct.loses_no_meat(old @habitat.shore, @habitat.shore)
  claim conduct.is_up_to_date(@journal, @habitat.shore)

  is_stranded = @habitat.shore.strand(species, x) is not none
  @journal.witness(:after_stranding, @ravens, @habitat)
  is_stranded
}

pub fn World.brush_fog(edit self, stroke: Stroke, from: Vec2, to: Vec2) {
  @habitat.fog.brush(stroke, from, to)
}

// The viewer presses one of a bird's buttons. Nothing comes of that if the carcass has been picked
// clean since they were drawn.
pub fn World.sway(edit self, raven: RavenId, id: Int, pressed: Urge) {
  claim conduct.differs_only_by_urge(raven, id, old @habitat.shore, @habitat.shore)

  // Once a day has begun, that morning's plans stand.
  claim if @habitat.day.hour < day.homing_time {
    every k, bird in @ravens { bird.plan == (old @ravens)[k].plan }
  }

  // From dusk on, a bird that's told to keep quiet loses the crowd that it has won.
  claim if @habitat.day.hour >= day.homing_time
      and conduct.is_hushed(raven, id, @habitat.shore)
      and not conduct.is_hushed(raven, id, old @habitat.shore) {
    every bird in @ravens { bird.plan != :follow(raven, id) }
  }

  @journal.witness(:before_press, @ravens, @habitat)
  edit carcass = @habitat.shore.carcasses.get(id) else return
  if not carcass.feast.sway(raven, pressed) { return }
  calling.heed_press(edit @ravens, raven, id, @habitat)
  @journal.witness(:after_press(raven, id), @ravens, @habitat)
}

// The birds steer well with steps of up to this many seconds.
const longest_step: F32 = 0.1

const wake_points_per_second = 7.0

pub fn World.advance(edit self, seconds: F32) {
  steps = (seconds / longest_step).ceil().to_int_clamped()
  for _ in 0..steps { @step(seconds / F32(steps)) }
}

fn World.step(edit self, seconds: F32) {
  claim conduct.loses_no_meat(old @habitat.shore, @habitat.shore)
  claim conduct.is_up_to_date(@journal, @habitat.shore)
  claim conduct.none_waits_for_bones(@ravens, @habitat.day, @habitat.shore)

  // No day begins on yesterday's plans.
  claim if @habitat.day.number > old @habitat.day.number { recruiting.plan_the_morning called }

  @journal.witness(:before_step(@time, seconds), @ravens, @habitat)
  if day.has_a_beat(@time, seconds, wake_points_per_second) { @extend_wakes() }

  yesterday = @habitat.day.number
  @time += seconds
  @habitat.day.advance(seconds)
  if @habitat.day.number > yesterday { @start_the_day() }

  @habitat.shore.weather(seconds)
  @habitat.fog.thin(seconds)
  plans = @ravens.map(raven => raven.plan)
  @move_ravens(seconds)
  @journal.witness(:after_step(plans), @ravens, @habitat)
}

fn World.extend_wakes(edit self) {
  for edit raven in @ravens { raven.extend_wake() }
}

fn World.start_the_day(edit self) {
  recruiting.plan_the_morning(edit @ravens, edit @habitat)
  tide.come_in(edit @habitat)
}

// Every bird goes by where the others were when the step began, so their order doesn't matter much.
fn World.move_ravens(edit self, seconds: F32) {
  claim conduct.none_waits_for_bones(@ravens, @habitat.day, @habitat.shore)

  // A bird that has fed never gathers a crowd: whoever wins a follower is calling, and was kept
  // off.
  claim every id in 0..raven_count {
    if @ravens[id].plan is :follow(caller, cause) and @ravens[id].plan != (old @ravens)[id].plan {
      (old @ravens)[caller].errand == :displaying(cause)
        and conduct.fared_as(caller, cause, :kept_off, old @habitat.shore)
    }
  }

  // No bird goes by a stale head count, or by a false view of where another is and what it's doing.
  claim before errands.step(_, habitat, _) {
    conduct.counts_heads(old @ravens, habitat.shore)
      and habitat.glimpses.size == raven_count
      and every id, raven in old @ravens { conduct.shows(habitat.glimpses[id], raven) }
  }

  @count_company()
  @habitat.glimpses = @ravens.map(raven => raven.glimpse())
  calling.win_followers(edit @ravens, edit @habitat, seconds)
  for edit raven in @ravens {
    invariant every other in @ravens { conduct.keeps_the_rules(other, @habitat.shore) }

    errands.step(edit raven, edit @habitat, seconds)
  }

  // Any of them may have taken a last portion.
  for edit raven in @ravens { calling.end_if_lapsed(edit raven, @habitat) }
}

fn World.count_company(edit self) {
  claim conduct.counts_heads(@ravens, @habitat.shore)

  for _, edit carcass in @habitat.shore.carcasses {
    carcass.guards.clear()
    carcass.intruders.clear()
  }

  for raven in @ravens {
    :attending(id) = raven.errand else continue
    edit carcass = @habitat.shore.carcasses.get(id) else continue
    edit side = if is_resident(raven.id) { carcass.guards } else { carcass.intruders }
    side.push(raven.body.at)
  }
}
