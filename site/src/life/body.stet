// How a raven moves, whatever its reasons.
import math { tau }
import shading { Vec2, direction, mix, modulo, noise, random, sign, smoothstep, vec2 }
import ./roost { Perch }

pub const cruising_speed: F32 = 72
const hopping_speed: F32 = 20
const longest_hop: F32 = 16

// `at` is the point on the ground below the bird. `wingbeat` is the angle that its wings have
// reached in their cycle, and `effort` runs from 0.0 in a glide to 1.0. `facing` is 1.0 for right
// and -1.0 for left, and `stoop` is 1.0 while its beak is down.
pub data Body {
  at: Vec2,
  height: F32,
  cruising_height: F32,
  facing: F32,
  wingbeat: F32,
  velocity: Vec2 = Vec2.zero(),
  effort: F32 = 1,
  stoop: F32 = 0,
  is_flying: Bool = false,
}

pub fn Body.new(perch: Perch, seed: Int) -> Body {
  Body {
    at: perch.at,
    height: perch.height,
    cruising_height: 20 + random(seed) * 16,
    facing: if seed % 3 == 0 { -1 } else { 1 },
    wingbeat: F32(seed),
  }
}

// Where the bird is drawn.
pub fn Body.in_picture(self) -> Vec2 { @at - vec2(0, @height) }

pub fn Body.distance_to(self, place: Vec2) -> F32 { (place - @at).length() }

// Every bird bends to the same air currents, which is what draws a crowd out into a winding stream.
pub fn Body.fly_toward(edit self, goal: Perch, speed: F32, seconds: F32) {
  distance = @distance_to(goal.at)
  current = (noise(@at * 0.0065) - 0.5) * 1.7 * smoothstep(50, 220, distance)
  wanted = (goal.at - @at).normalize_or_zero().rotate(direction(current)) * speed
  agility = mix(9, 3, smoothstep(10, 70, distance))
  @velocity = @velocity.mix(wanted, min(agility * seconds, 1))
  @at += @velocity * seconds
  @beat_wings(goal.height, seconds)
}

// A raven flaps to climb or to turn, and otherwise glides now and then.
fn Body.beat_wings(edit self, wanted_height: F32, seconds: F32) {
  climb = wanted_height - @height
  is_gliding = climb < 2 and @velocity.length() > 45 and (@wingbeat * 0.13).sin() > 0.3
  @height += climb * min(seconds * 2.6, 1)
  @effort = mix(@effort, if is_gliding { 0.08 } else { 1 }, min(seconds * 5, 1))
  @wingbeat = modulo(@wingbeat + seconds * 17, tau * 100)
  (@is_flying, @stoop) = (true, 0)
  @face(@at + @velocity)
}

pub fn Body.cruise_toward(edit self, goal: Vec2, seconds: F32, haste: F32 = 1) {
  @fly_toward(Perch { at: goal, height: @cruising_height }, cruising_speed * haste, seconds)
}

// Flies or hops to a perch, and returns true once the bird is standing there.
pub fn Body.settle_on(edit self, perch: Perch, seconds: F32) -> ignorable Bool {
  distance = @distance_to(perch.at)
  if distance > (if @is_flying { 4 } else { longest_hop }) or (@height - perch.height).abs() > 5 {
    height = mix(perch.height, max(@cruising_height, perch.height), smoothstep(15, 110, distance))
    @fly_toward(Perch { at: perch.at, height }, min(cruising_speed, 6 + distance * 2.2), seconds)
    return false
  }

  (@is_flying, @velocity) = (false, Vec2.zero())
  @at += (perch.at - @at).normalize_or_zero() * min(hopping_speed * seconds, distance)
  @height = mix(@height, perch.height, min(seconds * 12, 1))
  @stoop = max(@stoop - seconds * 4, 0)
  distance < 2
}

pub fn Body.face(edit self, place: Vec2) {
  if (place.x - @at.x).abs() > 0.5 { @facing = sign(place.x - @at.x) }
}

// `time` is how long the bird has been at it.
pub fn Body.peck(edit self, time: F32) {
  @stoop = smoothstep(-0.3, 0.6, (time * 6 + @cruising_height * 9).sin())
}
