import random { Rng }
import ./audit/sight

test "fog hides what's in it or beyond it, except from close by" {
  var fog = Fog.new()
  expect fog.lets_see(vec2(300, 600), vec2(700, 600), 480)
  expect not fog.lets_see(vec2(300, 600), vec2(800, 600), 480)

  fog.brush(:thicken, vec2(500, 400), vec2(500, 700))
  expect not fog.lets_see(vec2(300, 600), vec2(700, 600), 480)
  expect not fog.lets_see(vec2(390, 600), vec2(500, 600), 480)
  expect fog.lets_see(vec2(450, 600), vec2(500, 600), 480)
  expect fog.lets_see(vec2(300, 200), vec2(700, 200), 480)
}

test "fog lasts through a day, and goes with time or the wind" {
  var fog = Fog.new()
  fog.brush(:thicken, vec2(0, 0), vec2(1600, 1000))
  fog.brush(:clear, vec2(800, 500), vec2(800, 500))
  fog.thin(80)
  expect fog.is_thick_at(vec2(-50, -50)) and fog.is_thick_at(vec2(1600, 1000))
  expect not fog.is_thick_at(vec2(800, 500))
  fog.thin(100)
  expect fog.is_clear()
}

test "a fresh wall of fog hides a leader, wherever it crosses the line of sight" {
  for wall in 300..=730 by 10 {
    var fog = Fog.new()
    fog.brush(:thicken, vec2(F32(wall), 300), vec2(F32(wall), 700))
    expect not fog.lets_see(vec2(300, 500), vec2(730, 500), 440)
  }
}

test "a wall that the wind has narrowed still hides a leader" {
  var fog = Fog.new()
  fog.brush(:thicken, vec2(500, 300), vec2(500, 700))
  for x in [F32(430), F32(570)] { fog.brush(:clear, vec2(x, 300), vec2(x, 700)) }

  expect thickness(fog.cells, vec2(500, 500)) == 1
  expect not fog.lets_see(vec2(350, 500), vec2(750, 500), 440)
}

test "sight agrees with a plain model, in fog of any age and shape" (seed: u16) {
  var fog = Fog.new(), rng = random.new(seed)
  for stroke in [Stroke.thicken, :thicken, :clear, :thicken, :clear] {
    fog.brush(stroke, somewhere(edit rng), somewhere(edit rng))
    fog.thin(F32(rng.below(60)))
  }

  for _ in 0..200 {
    (eye, bird) = (somewhere(edit rng), somewhere(edit rng))
    view = sight.of_bird(fog, eye, bird)
    if view is not :doubtful { expect fog.lets_see(eye, bird, 440) == (view is :plain) }
  }
}

// This runs over the left edge, since a bird can stray past it.
fn somewhere(edit rng: Rng) -> Vec2 { vec2(F32(rng.between(-60, 600)), F32(rng.between(300, 700))) }
