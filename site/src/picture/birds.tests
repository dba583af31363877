import ../life/world { World }

type Second = Int where 0 <= it < 80

test "at any time of day, each bird is picked by the middle of its body as that's painted" (
  second: Second,
) {
  var world = World.at_opening()
  world.advance(F32(second))
  light = Light.new(world.habitat.day, 0, 0.1)
  for raven in world.ravens {
    bird = Bird.of(raven)
    middle = bird.quad().center
    expect bird.color_at(middle, light).a == 1
    expect nearest(world.ravens, middle) == raven.id
  }
}
