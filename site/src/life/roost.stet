// The communal roost: a stand of bare trees, with a perch for every youngster.
import math { pi }
import random { Rng }
import shading { Vec2, direction, vec2 }
import ../rules/census { youngster_count }
import ./coast

// `from` and `to` are measured from the tree's `root`. The trunk's `order` is 0, and it goes up by
// one at each fork.
pub data Limb { root: Vec2, from: Vec2, to: Vec2, order: Int }

// A place that's `height` above a point on the ground.
pub data Perch { at: Vec2, height: F32 = 0 }

const twig_order = 6

// Each tree's place in the stand, and the length of its trunk, from the farthest to the nearest.
const trees: List<(Vec2, F32)> = [
  (vec2(-62, -16), 27),
  (vec2(70, -12), 29),
  (vec2(0, 2), 37),
  (vec2(-128, 8), 24),
  (vec2(134, 14), 23),
]

pub const limbs: List<Limb> = grow_trees()
pub const perches: List<Perch> = choose_perches()

fn grow_trees() -> List<Limb> {
  var rng = random.new(11), grown = List<Limb>()
  for (offset, length) in trees {
    trunk = Limb { root: coast.roost + offset, from: Vec2.zero(), to: vec2(1, -length), order: 0 }
    grow(edit grown, trunk, edit rng)
  }

  grown
}

fn grow(edit grown: List<Limb>, limb: Limb, edit rng: Rng) {
  decreases twig_order - limb.order

  grown.push(limb)
  if limb.order >= twig_order { return }
  for side in [F32(-1), F32(1)] {
    (bend, vigor) = rng.float32_pair()
    span = (limb.to - limb.from).rotate(direction(side * pi * (0.07 + bend * 0.16)))
    to = limb.to + span * (0.66 + vigor * 0.2) - vec2(0, 1)
    grow(edit grown, Limb { root: limb.root, from: limb.to, to, order: limb.order + 1 }, edit rng)
  }
}

// Ravens are heavy, so they keep off the twigs.
fn choose_perches() -> List<Perch> {
  var rng = random.new(5)
  rng.sample(limbs.filter(limb => 2 <= limb.order < twig_order), youngster_count).map(limb => {
    middle = limb.from.mix(limb.to, 0.6)
    Perch { at: limb.root + vec2(middle.x, 0), height: -middle.y }
  })
}

expect perches.size == youngster_count and perches.all(perch => perch.height > 20)
