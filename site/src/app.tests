import shading { fract, vec2 }
import test_tabs { BoundingBox, css, open_tab, role, wait }
import ./life/hoarding
import ./life/names
import ./life/playback { world_after }
import ./picture/trees
import ./life/coast
import ./viewing {
  bead_of, brightness, camera_on_carcass, camera_on_coast, color_at, count_dark, expect_clear,
  has_crown_of, is_black_at, is_crowned, is_orange, is_red, let_pass, look, middle_of, open_coast,
  opening_camera, pixel_of, tap,
}

with test_tabs

test "the picture has a sky, snow, cliffs, a beach, the sea and trees, and grows dark at night" {
  set_time_limit(10m)
  tab = open_coast()
  let_pass(tab, 12s)
  look(tab)
  (sky, sea) = (color_at(tab, vec2(1500, 20)), color_at(tab, vec2(1400, 790)))
  expect sky.b > sky.r + 15 and brightness(sky) > 120
  expect sea.b > sea.r + 15 and brightness(sea) < 110
  expect brightness(color_at(tab, vec2(500, 520))) > 180
  expect brightness(color_at(tab, coast.tideline(900))) > 180
  cliff = List.filled_by(20, k => color_at(tab, vec2(700 + F32(k) * 4, 570)))
  expect cliff.count(color => brightness(color) < 130) > 12
  expect brightness(color_at(tab, coast.roost - vec2(0, 8))) < 130
  spruce = trees.spruces.last_where(tree => 0 < tree.root.x < coast.width)
    else panic("no spruces were planted")
  expect List
    .filled_by(8, k => color_at(tab, spruce.root - vec2(0, 6 + F32(k) * 2)))
    .any(color => brightness(color) < 100 and color.g > color.r)

  let_pass(tab, 52s)
  look(tab)
  expect 50 < brightness(color_at(tab, vec2(500, 520))) < 140
  expect world_after(64750ms).ravens[..8].all(raven => is_crowned(tab, opening_camera(tab), raven))
}

test "the README's first visit goes as it says" {
  set_time_limit(10m)
  tab = open_coast(width: 1280, height: 800)
  expect tab.texts(css(".state")) == ["2 recruiting", "2 recruiting"]
  tab.click(css(".cards li:first-child .carcass"))
  let_pass(tab, 12s, width: 1280, height: 800)
  expect tab.texts(css(".state"))[0] == "Overrun by 42"
  expect tab.has_text(css(".notes"), "A crowd overwhelms the West Stack pair at the whale.")

  tab.press("p")
  tab.click("Story of the whale")
  expect tab.texts(css(".lineage .name"))[..3] == ["Hugin", "Munin", "Jetwing"]
  tab.click(css(".lineage .name", text: "Jetwing"))
  expect tab.has_text(css(".watched"), "Saw the whale for itself.")
  tab.click("Keep quiet")
  expect tab.texts(css(".notes p")).last() == "Jetwing is urged to keep quiet about the whale."

  for key in ["escape", "c", "p"] { tab.press(key) }
  wait(1s)
  tap(tab, vec2(640, 520))
  wait(250ms)
  expect tab.texts(css(".carcass strong")) == ["Whale", "Seal", "Walrus"]
  expect tab.texts(css(".state"))[1] == "Washing in"
}

test "a browser without WebGPU is told so" {
  tab = open_tab("/")
  wait(100ms)
  expect tab.is_visible("This page needs WebGPU.")
}

test "the first screen shows birds asleep and in flight, and marks the ones that know" {
  set_time_limit(10m)
  tab = open_coast()
  look(tab)
  ravens = world_after(500ms).ravens
  sleepers = ravens.filter(raven => raven.errand is :roosting)[..10].list()
  followers = ravens.filter(raven => raven.errand is :following(_, _))[..10].list()
  expect sleepers.count(raven => is_black_at(tab, raven)) >= 9
  expect followers.count(raven => is_black_at(tab, raven)) >= 9

  leaders = ravens[8..].filter(raven => raven.errand == :approaching(1))
  expect leaders.all(raven => is_orange(color_at(tab, bead_of(raven))))
  expect followers.count(raven => is_orange(color_at(tab, bead_of(raven)))) <= 1
  expect leaders.any(raven => is_orange(color_at(tab, raven.wake[1] - vec2(0, 3))))
  expect is_orange(color_at(tab, coast.tideline(250) + vec2(109.5, 0)))
}

test "a crowd gathers at the whale and opens it, and hides meat in the snow" {
  set_time_limit(10m)
  tab = open_coast()
  let_pass(tab, 12s)
  look(tab)
  crowd = world_after(12500ms).ravens.filter(raven => raven.errand == :attending(1))
  expect crowd.size > 20 and crowd.count(raven => is_black_at(tab, raven)) > crowd.size * 3 / 4

  let_pass(tab, 40s)
  look(tab)
  flank = List.filled_by(10, k => coast.tideline(250) + vec2(F32(k) * 2, -8))
  expect flank.count(at => is_red(color_at(tab, at))) >= 5
  whale = world_after(52750ms).habitat.shore.carcasses.get(1) else panic("the whale has gone")
  caches = whale.feast.food.caches[..10].map(cache => hoarding.place_of(cache.spot))
  expect caches.count(at => is_red(color_at(tab, at))) >= 8
}

test "each resident wears a crown, with the whole coast in view and close up" {
  set_time_limit(10m)
  tab = open_coast(width: 1280, height: 800)
  let_pass(tab, 13750ms, width: 1280, height: 800)
  tab.click("Pause")
  look(tab)
  ravens = world_after(14s).ravens
  (residents, youngsters) = (ravens[..8], ravens[8..])
  var camera = opening_camera(tab)
  expect 0 < residents.count(raven => raven.body.is_flying) < 8
  expect residents.all(raven => is_crowned(tab, camera, raven))
  apart = youngsters.filter(
    raven => raven.errand == :attending(1)
      and residents.all(resident => resident.body.distance_to(raven.body.at) > 30)
  )
  expect not apart[..10].any(raven => is_crowned(tab, camera, raven))

  tab.click(css(".cards li:first-child .carcass"))
  wait(2s)
  look(tab)
  camera = camera_on_carcass(tab, world_after(14s).habitat.shore.carcasses[1])
  expect residents[..2].all(raven => is_crowned(tab, camera, raven))
}

test "on a phone with the whole coast in view, a crown is smaller, but still plain" {
  set_time_limit(10m)
  tab = open_coast(width: 390, height: 800)
  tab.resize(390, 800, pixel_ratio: 2.0)
  for key in ["p", "c"] { tab.press(key) }
  wait(2s)
  look(tab)
  camera = camera_on_coast(tab)
  for raven in world_after(250ms).ravens[..8] {
    expect has_crown_of(tab, camera, raven, 3)

    // A full-sized crown's middle point would be here.
    expect brightness(color_at(tab, pixel_of(camera, bead_of(raven)) - vec2(0, 6.5))) < 245
  }
}

test "fog over the snow is a gray bank with an outline, and its birds still show faintly" {
  set_time_limit(10m)
  tab = open_coast(width: 1280, height: 800)
  let_pass(tab, 13750ms, width: 1280, height: 800)
  tab.click("Pause")
  tab.click("Fog")
  tab.point_at(css("canvas"), 480.0, 340.0)
  tab.pointer_down()
  tab.point_at(css("canvas"), 760.0, 340.0)
  tab.pointer_up()
  look(tab)

  // The brush reaches 76 pixels. Each line runs from inside the bank to the open snow beyond it.
  for (start, outward) in [
    (vec2(480, 340), vec2(0, 1)),
    (vec2(700, 340), vec2(0, 1)),
    (vec2(760, 340), vec2(0.7, 0.7)),
    (vec2(480, 340), vec2(-0.7, -0.7)),
  ] {
    shades = List.filled_by(45, k => brightness(color_at(tab, start + outward * F32(45 + k))))
    (bank, snow) = (shades[..8].sum() / 8, shades[37..].sum() / 8)
    expect bank < snow - 20
    expect shades[12..37].any(shade => shade < bank - 35)
  }

  camera = opening_camera(tab)
  breasts = world_after(14s).ravens
    .map(raven => pixel_of(camera, raven.body.in_picture() - vec2(0, 4)))
    .filter(at => 470 < at.x < 770 and 300 < at.y < 385)
  faint = breasts.count(at => {
    (bird, beside) = (color_at(tab, at), color_at(tab, at + vec2(0, 10)))
    110 < brightness(bird) < brightness(beside) - 10
  })

  expect breasts.size >= 8 and faint > breasts.size / 2
}

test "the wheel zooms in, and a drag moves the picture" {
  set_time_limit(10m)
  tab = open_coast()
  let_pass(tab, 20s)
  tab.point_at(css("canvas"), 800.0, 500.0)
  for _ in 0..3 { tab.scroll_by(css("canvas"), 0.0, -600.0) }
  tab.pointer_down()
  tab.point_at(css("canvas"), 800.0, 5.0)
  tab.pointer_up()
  look(tab)

  // The sea now fills the lower half of the window, and the snowfields have left it.
  sea = color_at(tab, vec2(1500, 620))
  expect sea.b > sea.r + 15 and brightness(sea) < 110
}

test "a tap strands the chosen animal on the beach below it, until the shore is full" {
  set_time_limit(10m)
  tab = open_coast()
  tab.click("Walrus")
  tap(tab, vec2(900, 400))
  let_pass(tab, 4s)
  look(tab)
  hide = color_at(tab, coast.tideline(900) - vec2(0, 8))
  expect brightness(hide) < 130 and hide.r > hide.b + 15
  expect brightness(color_at(tab, coast.tideline(1030))) > 150

  for _ in 0..6 { tap(tab, vec2(200, 400)) }
  expect tab.is_visible("The shore is full. Let the ravens clear it first.")
}

test "a right click strands nothing" {
  set_time_limit(10m)
  tab = open_coast()
  tab.point_at(css("canvas"), 900.0, 400.0)
  tab.right_click(css("canvas"))
  wait(250ms)
  expect tab.texts(css(".carcass strong")) == ["Whale", "Walrus"]

  tap(tab, vec2(900, 400))
  wait(250ms)
  expect tab.texts(css(".carcass strong")) == ["Whale", "Seal", "Walrus"]
}

test "a drag draws fog over the cliffs, and the wind clears it" {
  set_time_limit(10m)
  tab = open_coast()
  tab.click("Fog")
  tab.point_at(css("canvas"), 650.0, 575.0)
  tab.pointer_down()
  tab.point_at(css("canvas"), 1000.0, 600.0)
  tab.pointer_up()
  tab.click("Wind")
  tap(tab, vec2(720, 575))
  let_pass(tab, 15s)
  look(tab)
  expect count_dark(tab, vec2(900, 605)) == 0
  expect count_dark(tab, vec2(700, 575)) > 5 and count_dark(tab, vec2(40, 620)) > 5
}

test "the cards give each carcass's figures, and one takes the camera to it" {
  set_time_limit(10m)
  tab = open_coast()
  expect tab.texts(role(:timer)) == ["Day 2 · Dawn"]
  expect tab.texts(css(".notes p")).last()
    == "Hopeful birds stream out behind those who know the walrus."
  expect tab.texts(css(".carcass strong")) == ["Whale", "Walrus"]
  expect tab.texts(css(".state")) == ["2 recruiting", "2 recruiting"]

  let_pass(tab, 20s)
  whale = world_after(20250ms).habitat.shore.carcasses.get(1) else panic("the whale has gone")
  (left, hidden) = (whale.feast.food.remaining, whale.feast.food.caches.size)
  expect 0 < hidden < 1500 - left
  expect tab.texts(css(".portions"))[0]
    == "{left} left · {hidden} hidden · {1500 - left - hidden} eaten"
  saw = whale.feast.knowledge.sources[8..].count(source => source is :saw)
  expect tab.texts(css(".knowers"))[0]
    == "{saw} saw it · {whale.count_informed() - saw} followed, of 180"

  tab.click(css(".cards li:first-child .carcass"))
  let_pass(tab, 3s)
  look(tab)
  expect List.filled_by(10, k => color_at(tab, vec2(750 + F32(k) * 14, 545))).any(is_red)
}

test "a tapped raven's portrait is shown, and the camera follows it" {
  set_time_limit(10m)
  tab = open_coast()
  ravens = world_after(250ms).ravens

  // The camera stops at the ends of the coast, so this takes the leader that has flown least far.
  leaders = ravens[8..].filter(raven => raven.errand == :approaching(1))
  leader = leaders.max_by(raven => raven.body.at.x) else panic("nobody leads")
  tab.click("Watch")
  tap(tab, middle_of(leader))
  let_pass(tab, 2s)
  tab.click("Pause")
  let_pass(tab, 2s)
  expect tab.texts(css(".watched h2")) == [names.name_of(leader.id)]
  expect tab.texts(css(".watched p"))
    == ["Making for the whale", "Saw the whale for itself. Was kept off, so it's recruiting."]

  // The camera has caught up with it, so its white ring is round the middle of the window.
  look(tab)
  expect [F32(759), F32(841)].all(x => brightness(color_at(tab, vec2(x, 491))) == 255)
  tab.click("Stop watching")
  expect tab.count(css(".watched")) == 0
}

test "time can be paused and hurried, by button or by key, and goes on after the GPU is lost" {
  set_time_limit(10m)
  tab = open_coast()
  tab.click("Pause")
  let_pass(tab, 10s)
  expect tab.texts(role(:timer)) == ["Day 2 · Dawn"]
  tab.press("h")
  let_pass(tab, 11s)
  expect tab.texts(role(:timer)) == ["Day 2 · Dusk"]

  tab.lose_gpu(1s)
  let_pass(tab, 8s)
  expect tab.texts(role(:timer)) == ["Day 2 · Night"]
}

test "a pause that's taken off goes back to the steady pace, though it was hurried before" {
  set_time_limit(10m)
  tab = open_coast(width: 1280, height: 800)
  for key in ["h", "p", "p"] { tab.press(key) }
  expect ["Pause", "Hurry"].all(button => tab.attribute(button, "aria-pressed") == "false")
  wait(5s)
  expect tab.texts(role(:timer)) == ["Day 2 · Daylight"]
}

test "the keys choose a tool and use it, and the help opens and closes" {
  set_time_limit(10m)
  tab = open_coast()
  tab.press("4")
  expect tab.has_text(css(".hint"), "Tap to strand the orca.")
  tab.press("u")
  wait(250ms)
  expect tab.texts(css(".carcass strong")) == ["Whale", "Orca", "Walrus"]

  tab.click("How it works")
  expect tab.has_text(role(:dialog), "A lone youngster can't get past them")
  expect tab.has_text(role(:dialog), "A white crown and rim mark a resident.")
  expect tab.has_text(role(:dialog), "Each carcass has a story")
  expect tab.has_text(role(:dialog), "Keep quiet stops it from recruiting")
  tab.click("Back to the coast")
  expect tab.count(role(:dialog)) == 0
}

test "the help opens at its top, though it's longer than the window" {
  set_time_limit(10m)
  (width, height) = each((1280, 720), (390, 800))
  tab = open_coast(width: width, height: height)
  tab.click("How it works")
  wait(1s)
  expect tab.bounding_box(css(".help h2")).y > tab.bounding_box(css(".help")).y
  expect tab.is_focused("Back to the coast")
}

test "the keys can take a tool to either end of the coast" {
  set_time_limit(10m)
  tab = open_coast()
  tab.click("Fish")
  for _ in 0..10 { tab.press("left") }

  tab.press("u")
  for _ in 0..20 { tab.press("right") }

  tab.press("2")
  tab.press("u")
  wait(250ms)
  expect tab.texts(css(".carcass strong")) == ["Fish", "Whale", "Walrus", "Seal"]

  // The crosshair shows where that is, and is in the middle of the window after zooming in.
  for _ in 0..10 { tab.press("left") }

  for _ in 0..3 { tab.press("+") }

  tab.press("up")
  look(tab)
  expect [F32(790), F32(810)].all(x => brightness(color_at(tab, vec2(x, 500))) < 50)
  expect brightness(color_at(tab, vec2(790, 490))) > 100
}

test "the controls fit on a phone" {
  set_time_limit(10m)
  tab = open_coast()
  tab.resize(360, 740)
  wait(250ms)
  for box in tab.bounding_boxes(css(".toolbar button, .cards, .notes, .masthead")) {
    expect box.x >= 0.0 and box.x + box.width <= 360.0 and box.y + box.height <= 740.0
  }

  expect not tab.bounding_box(css(".notes")).overlaps(tab.bounding_box(css(".masthead")))
}

test "a phone opens on the whole whale and its crowd, clear of the cards and the notes" {
  set_time_limit(10m)
  (width, height) = each((390, 800), (375, 550))
  tab = open_coast(width: width, height: height)
  wait(8500ms)
  look(tab)
  (camera, whale) = (opening_camera(tab), coast.tideline(250))
  crowd = world_after(9s).ravens.filter(raven => raven.errand == :attending(1))
  expect crowd.size > 20

  // Each of these has 10 pixels to spare at its sides, and 20 between it and the notes above.
  ring = [vec2(-110, 0), vec2(110, 0), vec2(0, -32), vec2(0, 32)].map(reach => whale + reach)
  boxes = (ring + crowd.map(raven => raven.body.in_picture())).map(at => {
    pixel = pixel_of(camera, at).to_f64()
    BoundingBox { x: pixel.x - 10.0, y: pixel.y - 20.0, width: 20.0, height: 20.0 }
  })

  expect_clear(tab, boxes)
  notes = tab.bounding_box(css(".notes"))
  expect boxes.all(box => box.y > notes.y + notes.height)

  // The picture agrees with that camera.
  breasts = crowd.map(raven => pixel_of(camera, raven.body.in_picture() - vec2(0, 5)))
  expect breasts.count(pixel => brightness(color_at(tab, pixel)) < 60) > crowd.size * 3 / 4
}

test "recruiters call over the roost at dusk while the pairs sleep, and a walrus ends as bones" {
  set_time_limit(10m)
  tab = open_coast()
  tab.click("Hurry")
  let_pass(tab, 14s)
  look(tab)
  var world = world_after(250ms)
  for _ in 0..57 { world.advance(1) }
  expect world.ravens[..8].count(raven => raven.errand is :roosting and is_black_at(tab, raven))
    >= 6
  callers = world.ravens.filter(raven => raven.errand == :displaying(2))
  expect callers.any(caller => {
    call_radius = 7 + fract(caller.elapsed * 0.8) * 30
    color = color_at(tab, caller.body.in_picture() - vec2(0, call_radius))
    color.r > color.g + 20 and color.b > color.g + 70  // The walrus's tint is violet.
  })

  let_pass(tab, 13s)
  look(tab)
  expect tab.texts(css(".state"))[1] == "Picked clean"
  spine = List.filled_by(10, k => color_at(tab, coast.tideline(1290) + vec2(F32(k) * 2 - 14, -12)))
  expect spine.count(
    color => color.r > color.b + 20 and not is_red(color) and brightness(color) > 150
  ) >= 6
}
