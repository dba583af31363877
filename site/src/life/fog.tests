test "fog hides what's in it or beyond it, except from close by" {
  var fog = Fog.new()
  expect fog.lets_see(vec2(300, 600), vec2(700, 600), 480)
  expect not fog.lets_see(vec2(300, 600), vec2(800, 600), 480)

  fog.brush(:thicken, vec2(500, 400), vec2(500, 700))
  expect not fog.lets_see(vec2(300, 600), vec2(700, 600), 480)
  expect not fog.lets_see(vec2(390, 600), vec2(500, 600), 480)
  expect fog.lets_see(vec2(450, 600), vec2(500, 600), 480)
  expect fog.lets_see(vec2(300, 200), vec2(700, 200), 480)
}

test "fog lasts through a day, and goes with time or the wind" {
  var fog = Fog.new()
  fog.brush(:thicken, vec2(0, 0), vec2(1600, 1000))
  fog.brush(:clear, vec2(800, 500), vec2(800, 500))
  fog.thin(80)
  expect fog.is_thick_at(vec2(-50, -50)) and fog.is_thick_at(vec2(1600, 1000))
  expect not fog.is_thick_at(vec2(800, 500))
  fog.thin(100)
  expect fog.is_clear()
}
