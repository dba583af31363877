// One raven, and what it's busy with.
import shading { Vec2, random, vec2 }
import ../rules/census { RavenId, is_resident, resident_count }
import ../rules/food { Spot }
import ./body { Body }
import ./roost { Perch }
import ./territory { Territory }

// A follower doesn't know its `carcass` yet. That only names the trip that it joined, so that it
// can tell when its leader turns aside.
pub type Errand =
  | roosting
  | searching(goal: Vec2)
  | resting(perch: Perch)
  | approaching(carcass: Int)
  | attending(carcass: Int)
  | hiding(spot: Spot)
  | digging(carcass: Int, spot: Spot)
  | following(leader: RavenId, carcass: Int)
  | homing
  | displaying(carcass: Int)
  | wheeling

// What it means to do when it rises. Plans are made at first light, but two can be made the evening
// before: a bird that's won over will `follow`, and a caller that's swayed has `promised` to keep
// to tonight's carcass. At first light, that promise becomes a plan to `lead`.
pub type Plan =
  | wander
  | promised(carcass: Int)
  | lead(carcass: Int)
  | slip_away(carcass: Int)
  | revisit(carcass: Int)
  | follow(leader: RavenId, carcass: Int)

// All that other birds can tell by looking at one. They can see that it's bound somewhere, and the
// id is only used to say what they find if they follow it there.
pub data Glimpse { at: Vec2, bound_for: Int?, has_arrived: Bool }

pub const wake_points = 9

pub data Raven {
  id: RavenId,
  home: Perch,
  body: Body,
  errand: Errand = :roosting,
  plan: Plan = :wander,
  wake: List<Vec2> = [],  // Where it has just been in the picture, with the latest place first.
  elapsed: F32 = 0,       // How long it has been on this errand.
  rises_at: F32 = 0,      // The hour at which it leaves home.
  hunger: F32 = 0.8,      // This runs from 0.0 to 1.0.
  wariness: F32 = 0,      // How many more seconds it stays away, after being kept from feeding.
  effort: F32 = 0,        // How long it has worked at getting a portion, or at burying one.
  shuffles: Int = 0,      // How often it has changed places at a carcass,
  moved_at: F32 = 0,      // and when in this errand it last did.
}

pub fn Raven.new(id: RavenId) -> Raven {
  home = if is_resident(id) {
    Perch { at: Territory.of(id).nest().at + vec2(F32(id % 2) * 12 - 6, 0) }
  } else {
    roost.perches[id - resident_count]
  }

  Raven { id, home, body: Body.new(home, id) }
}

pub fn Raven.begin(edit self, errand: Errand) {
  (@errand, @elapsed, @effort, @moved_at) = (errand, 0, 0, 0)
}

// It drops its plan for the morning, and leaves the wheel if it was in it.
pub fn Raven.go_its_own_way(edit self) {
  @plan = :wander
  if @errand is :wheeling { @begin(:homing) }
}

pub fn Raven.extend_wake(edit self) {
  @wake.insert(0, @body.in_picture())
  @wake.truncate(wake_points)
}

pub fn Raven.glimpse(self) -> Glimpse {
  bound_for: Int? = if @errand is :approaching(id) | :attending(id) { id } else { none }
  Glimpse { at: @body.at, bound_for, has_arrived: @errand is :attending(_) }
}

pub fn Raven.age(edit self, seconds: F32) {
  @elapsed += seconds
  @hunger = min(@hunger + seconds / (34 + @quirk(:stamina) * 36), 1)
  @wariness = max(@wariness - seconds, 0)
}

// It has to be hungry to set out for a meal, but once there it eats its fill.
pub fn Raven.is_hungry(self) -> Bool { @hunger > 0.55 }

pub fn Raven.wants_more(self) -> Bool { @hunger > 0.3 }

pub fn Raven.swallow(edit self) { (@hunger, @wariness) = (max(@hunger - 0.36, 0), 0) }

// The ways in which one bird differs from another all its life.
pub type Quirk =
  | restlessness
  | lateness
  | size
  | composure
  | patience
  | lane_across
  | lane_along
  | greed
  | charm
  | stamina
  | lag

// The small choices that it makes afresh each time that it shuffles.
pub type Whim = bearing | distance | cache_across | cache_inland | thrift

// These two give a number from 0.0 to 1.0.
pub fn Raven.quirk(self, quirk: Quirk) -> F32 { random(@id * 16 + Int(quirk)) }

pub fn Raven.whim(self, whim: Whim) -> F32 { random(@id * 16 + (@shuffles + 1) * 4096 + Int(whim)) }
