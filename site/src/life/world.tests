test "the youngsters spread out by day, and are all back on their perches at night" {
  var world = World.new(1)
  world.advance(30)
  expect world.ravens.count(raven => raven.body.distance_to(raven.home.at) > 150) > 120
  world.advance(46)
  expect world.ravens.all(raven => raven.errand is :roosting and not raven.body.is_flying)
  expect world.ravens.all(raven => raven.body.distance_to(raven.home.at) < 1)
}
