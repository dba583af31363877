// What each kind of animal looks like. Its body runs from the tail at x = -1 to the nose at x = 1.
import shading { Rgb, Vec2, abs, fract, mix, rgb, sin, smoothstep, vec2 }
import ../life/carcass { Species }
import ./shapes { noise, taper }

// `head` and `chest` are radii. The other numbers are the sizes of parts, or the strengths of
// markings, and are 0.0 for an animal that lacks them.
pub data Anatomy {
  head: F32,
  chest: F32,
  back: Rgb,
  belly: Rgb,
  flipper: F32,
  flukes: F32,
  fin: F32 = 0,
  tusks: F32 = 0,
  spots: F32 = 0,
  pleats: F32 = 0,
  eye_patch: F32 = 0,
}

pub fn Anatomy.of(species: Species) -> Anatomy {
  match species {
    :fish => Anatomy {
      head: 0.12,
      chest: 0.25,
      back: rgb(0.13, 0.2, 0.12),
      belly: rgb(0.6, 0.66, 0.62),
      flipper: 0.25,
      flukes: 0.3,
      fin: 0.18,
      spots: 0.6,
    }
    :seal => Anatomy {
      head: 0.16,
      chest: 0.3,
      back: rgb(0.17, 0.18, 0.2),
      belly: rgb(0.46, 0.43, 0.37),
      flipper: 0.35,
      flukes: 0.15,
      spots: 1,
    }
    :walrus => Anatomy {
      head: 0.2,
      chest: 0.36,
      back: rgb(0.25, 0.12, 0.07),
      belly: rgb(0.42, 0.24, 0.17),
      flipper: 0.42,
      flukes: 0.16,
      tusks: 0.42,
      spots: 0.25,
    }
    :orca => Anatomy {
      head: 0.12,
      chest: 0.24,
      back: rgb(0.025, 0.03, 0.045),
      belly: rgb(0.85, 0.85, 0.82),
      flipper: 0.36,
      flukes: 0.24,
      fin: 0.34,
      eye_patch: 1,
    }
    :whale => Anatomy {
      head: 0.13,
      chest: 0.215,
      back: rgb(0.08, 0.125, 0.19),
      belly: rgb(0.55, 0.6, 0.64),
      flipper: 0.55,
      flukes: 0.25,
      fin: 0.06,
      spots: 0.3,
      pleats: 1,
    }
  }
}

fn Anatomy.nose(self) -> Vec2 { vec2(1 - @head, (@chest - @head) * 0.5) }

fn Anatomy.tail(self) -> Vec2 { vec2(-0.8, @chest * 0.3) }

pub fn Anatomy.distance_to_trunk(self, at: Vec2) -> F32 {
  (shoulder, hip) = (vec2(0.4, 0), vec2(-0.1, 0.005))
  fore = min(
    taper(at, @nose(), shoulder, @head, @chest),
    taper(at, shoulder, hip, @chest, @chest * 0.88),
  )
  min(fore, taper(at, hip, @tail(), @chest * 0.88, 0.04))
}

pub fn Anatomy.distance_to_fins(self, at: Vec2) -> F32 {
  from_tail = vec2(at.x - @tail().x, abs(at.y - @tail().y))
  lobe = vec2(-0.1, @flukes * 0.45)
  flukes = min(
    taper(from_tail, Vec2.zero(), lobe, 0.04, 0.06),
    taper(from_tail, lobe, vec2(-0.22, @flukes), 0.06, 0.008),
  )
  fin_root = vec2(0.05, 0.1 - @chest)
  min(flukes, taper(at, fin_root, fin_root - vec2(0.7, 1.1) * @fin - vec2(0, 0.05), 0.09, 0.008))
}

pub fn Anatomy.distance_to_flipper(self, at: Vec2) -> F32 {
  root = vec2(0.48, @chest * 0.5)
  elbow = root + vec2(-0.4, 0.34) * @flipper
  min(
    taper(at, root, elbow, 0.035, 0.055),
    taper(at, elbow, root + vec2(-0.95, 0.5) * @flipper, 0.055, 0.012),
  )
}

pub fn Anatomy.distance_to_tusks(self, at: Vec2) -> F32 {
  if @tusks == 0 { return 1 }
  from_lip = at - @nose() - vec2(0.05, 0.08)
  taper(
    vec2(abs(from_lip.x + from_lip.y * 0.2) - 0.05, from_lip.y),
    Vec2.zero(),
    vec2(0.01, 0.8) * @tusks,
    0.03,
    0.008,
  )
}

pub fn Anatomy.skin(self, at: Vec2) -> Rgb {
  down = at.y / @chest
  underside = smoothstep(0.28 - @spots * 0.6, 0.34 + @spots * 0.3, down + sin(at.x * 5 + 1) * 0.16)
  patch = smoothstep(1, 0.85, ((at - vec2(0.66, -0.04)) / vec2(0.1, 0.04)).length()) * @eye_patch
  mottling = 1 - smoothstep(0.58, 0.72, noise(at * 17)) * @spots * 0.55
  pleating =
    1 - smoothstep(0.4, 0.9, sin(down * 42)) * underside * smoothstep(0, 0.4, at.x) * @pleats * 0.5
  eye = smoothstep(0.016, 0.028, (at - @nose() + vec2(0.1, 0.02)).length())
  mouth = smoothstep(
    0.003,
    0.012,
    taper(at, @nose() + vec2(@head, 0.02), @nose() + vec2(-0.06, 0.045), 0, 0),
  )
  @back.mix(@belly, max(underside, patch)) * (mottling * pleating * mix(0.15, 1, min(eye, mouth)))
}

pub fn Anatomy.distance_to_bones(self, at: Vec2) -> F32 {
  neck = vec2(0.56, @chest * -0.4)
  knobs = 0.018 + abs(fract(at.x * 16) - 0.5) * 0.035
  spine = min(
    taper(at, neck, vec2(-0.15, @chest * -0.4), knobs, knobs),
    taper(at, vec2(-0.15, @chest * -0.4), @tail(), knobs, knobs * 0.5),
  )
  socket = 0.035 - (at - vec2(0.69, @chest * -0.12)).length()
  skull = max(
    taper(at, vec2(0.68, @chest * -0.1), @nose() + vec2(0.08, 0), @head * 0.75, @head * 0.25),
    socket,
  )
  jaw = taper(at, vec2(0.6, @chest * 0.55), @nose() + vec2(0.08, @head * 0.6), 0.022, 0.012)

  // The ribs bow toward the head, and get shorter toward the tail.
  along = at.x - sin((at.y / @chest + 0.4) * 2.4) * 0.06
  cage = max(
    max(neck.y - at.y, at.y - @chest * smoothstep(-0.7, 0.15, along) * 0.9),
    abs(along - 0.09) - 0.4,
  )
  ribs = max(abs(fract(along * 10) - 0.5) / 10 - 0.014, cage)
  min(min(spine, ribs), min(skull, jaw))
}
