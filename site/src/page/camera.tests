test "zooming keeps the point under the pointer, and dragging carries it along" {
  var camera = Camera.new()
  camera.resize(vec2(800, 500))
  expect camera.point_under(vec2(200, 300)) == vec2(400, 600)
  camera.move(vec2(200, 300), Vec2.zero(), 2)
  expect camera.point_under(vec2(200, 300)) == vec2(400, 600)
  camera.move(vec2(250, 280), vec2(50, -20), 1)
  expect camera.point_under(vec2(250, 280)) == vec2(400, 600)
}

test "no gesture shows past the ends of the coast" (height: u8, moves: List<(i8, i8, u8)>) {
  var camera = Camera.new()
  camera.resize(vec2(400, 100 + F32(height) * 4))
  for (dx, dy, zoom) in moves {
    camera.move(vec2(100, 50), vec2(F32(dx), F32(dy)) * 9, F32(zoom) / 64 + 0.01)
    view = camera.view()
    expect view.top_left.x > -0.01 and view.top_left.x + view.size.x < coast.width + 0.01
    expect view.size.x > narrowest - 0.01
  }
}
