import ../life/raven { Raven }

test "zooming keeps the point under the pointer, and dragging carries it along" {
  var camera = Camera.new()
  camera.fit(vec2(800, 500), 0)
  expect camera.point_under(vec2(200, 300)) == vec2(400, 600)
  camera.move(vec2(200, 300), Vec2.zero(), 2)
  expect camera.point_under(vec2(200, 300)) == vec2(400, 600)
  camera.move(vec2(250, 280), vec2(50, -20), 1)
  expect camera.point_under(vec2(250, 280)) == vec2(400, 600)
}

test "no gesture shows past the ends of the scenery" (
  height: u8,
  foot: u8,
  moves: List<(i8, i8, u8)>,
) {
  var camera = Camera.new()
  camera.fit(vec2(400, 100 + F32(height) * 4), F32(foot))
  for (dx, dy, zoom) in moves {
    camera.move(vec2(100, 50), vec2(F32(dx), F32(dy)) * 9, F32(zoom) / 64 + 0.01)
    view = camera.view()
    expect view.top_left.x > -coast.margin - 0.01
    expect view.top_left.x + view.size.x < coast.width + coast.margin + 0.01
    expect view.size.x > narrowest - 0.01
  }
}

test "a wide window starts with the whole coast and its sky, and a phone with the whale" {
  var wide = Camera.new(), tall = Camera.new()
  wide.fit(vec2(1440, 720), 0)
  tall.fit(vec2(400, 800), 0)
  expect wide.view().top_left.x < 0 and wide.view().top_left.y < 70
  expect tall.view().size.x == 650 and tall.center == vec2(375, 500)
}

const whale: Vec2 = coast.tideline(250)

type Across = Int where 320 <= it <= 1400
type Spare = Int where 0 <= it <= 500

// The birds wait up to 175 to either side of it, and the controls take 230 pixels here.
test "any tall window opens on the whale's crowd, above the controls, and at the same scale" (
  across: Across,
  spare: Spare,
) {
  var camera = Camera.new()
  window = vec2(F32(across), F32(max(across, 540) + spare + 1))
  camera.fit(window, 230)
  camera.fit(window, 230)  // The page does this on each frame.
  (view, corner) = (camera.view(), camera.point_under(window - vec2(0, 230)))
  expect view.top_left.x < whale.x - 175 and whale.x + 175 < corner.x
  expect view.top_left.y < coast.horizon and whale.y + 32 < corner.y
  expect view.size.y < 1300.1
}

test "the keys reach any place on the coast, in any window, and keep it in view" (
  height: u8,
  foot: u8,
  zooms: List<u8>,
  x: u8,
  y: u8,
) {
  var camera = Camera.new()
  camera.fit(vec2(400, 100 + F32(height) * 4), F32(foot))
  for zoom in zooms { camera.steer(Vec2.zero(), F32(zoom) / 64) }

  place = vec2(F32(x) * coast.width, F32(y) * coast.height) / 255
  camera.steer((camera.aim() - place) * 400 / camera.view().size.x, 1)
  expect (camera.aim() - place).length() < 0.01

  // No key takes it out of the picture, even one that's held down.
  camera.steer(vec2(F32(x) - 128, F32(y) - 128) * 50, 1)
  (view, aim) = (camera.view(), camera.aim())
  expect view.top_left.x - 0.01 < aim.x < view.top_left.x + view.size.x + 0.01
  expect view.top_left.y - 0.01 < aim.y < view.top_left.y + view.size.y + 0.01
}

fn shot_of_bird_at(at: Vec2) -> Shot {
  var raven = Raven.new(20)
  (raven.body.at, raven.body.height) = (at, 0)
  Shot.of_raven(raven)
}

type Along = Int where 0 <= it <= 1600
type Inland = Int where 150 <= it <= 800

test "a followed bird ends up in the window and clear of its panel, wherever it is" (
  x: Along,
  y: Inland,
) {
  (window, corner) = each(
    (vec2(390, 800), vec2(317, 478)),
    (vec2(375, 550), vec2(317, 246)),
    (vec2(667, 375), vec2(317, 231)),
    (vec2(880, 800), vec2(317, 560)),
    (vec2(1600, 1000), vec2(317, 600)),
  )
  var camera = Camera.new()
  camera.fit(window, 0)
  bird = vec2(F32(x), F32(y))
  shot = shot_of_bird_at(bird)
  for _ in 0..120 {
    camera.follow(shot, shot.area, corner, 1.0 / 60.0)
    expect camera.view().top_left.x > -coast.margin - 0.01
  }

  // Its ring reaches 18 from it.
  (covered, far) = (camera.point_under(corner), camera.point_under(window))
  expect bird.x - 18 > covered.x or bird.y - 18 > covered.y
  expect bird.x < far.x + 1 and bird.y < far.y
}

test "a bird that's clear of its panel is followed just as it would be without one" {
  var camera = Camera.new()
  camera.fit(vec2(1280, 800), 192)
  camera.glide_to(coast.roost, 700, 1)
  view = camera.view()
  shot = shot_of_bird_at(coast.roost)
  camera.follow(shot, shot.area, vec2(317, 560), 1)
  expect camera.view() == view
}
