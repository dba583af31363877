// Whether the cards, the tools and the panel leave the carcasses and a watched bird in sight. Each
// place is worked out with a camera of the test's own, and the picture has to agree with that.
import shading { vec2 }
import test_tabs { BrowserTab, css, wait }
import ./life/playback { world_after }
import ./life/world { World }
import ./page/camera { Camera }
import ./viewing {
  box_round, brightness, camera_on_bird, camera_on_carcass, camera_on_coast, color_at, expect_clear,
  is_within, look, middle_of, open_coast, opening_camera, pixel_of, tap,
}

with test_tabs

const whale = 1
const jetwing = 153

fn expect_the_whale_to_show(tab: BrowserTab, camera: Camera, world: World) {
  crowd = world.ravens.filter(raven => raven.errand == :attending(whale)).map(middle_of)
  expect_clear(tab, [box_round(camera, world.habitat.shore.carcasses[whale].at, vec2(110, 32))])
  expect_clear(tab, crowd.map(at => box_round(camera, at, vec2(13, 10))))
  look(tab)
  expect crowd.count(at => brightness(color_at(tab, pixel_of(camera, at))) < 60) > 30
}

test "a phone shows the whole whale and its crowd as it opens, and when its card is pressed" {
  set_time_limit(10m)
  (width, height) = each((390, 800), (375, 667), (360, 600), (667, 375))
  tab = open_coast(width: width, height: height, has_touch: true)
  wait(9s)
  expect tab.texts(css(".state"))[0] == "Overrun by 40"
  expect_the_whale_to_show(tab, opening_camera(tab), world_after(9500ms))

  tab.tap(css(".cards li:first-child .carcass"))
  wait(2750ms)
  world = world_after(12500ms)
  expect_the_whale_to_show(tab, camera_on_carcass(tab, world.habitat.shore.carcasses[whale]), world)
}

test "a small phone shows a watched bird's ring, the day and both buttons, and the whale too" {
  set_time_limit(10m)
  (width, height) = each((375, 600), (375, 667), (667, 375))
  tab = open_coast(width: width, height: height, has_touch: true)
  for target in ["Pause", "Story of the whale", css(".lineage .name", text: "Jetwing"), "Pause"] {
    tab.click(target)
  }

  wait(9s)
  tab.click("Pause")
  wait(2s)
  expect tab.texts(css(".doing")) == ["At the whale"]
  world = world_after(9250ms)
  camera = camera_on_bird(tab, world.ravens[jetwing])
  center = world.ravens[jetwing].body.in_picture() - vec2(0, 4)
  expect_clear(tab, [box_round(camera, center, vec2(20, 20)), tab.bounding_box(css(".masthead"))])
  for button in tab.bounding_boxes(css(".choice button")) {
    expect is_within(button, tab.bounding_box(css(".memories")))
  }

  look(tab)
  for reach in [vec2(18, 0), vec2(-18, 0), vec2(0, 18), vec2(0, -18)] {
    expect brightness(color_at(tab, pixel_of(camera, center + reach))) > 190
  }

  expect brightness(color_at(tab, pixel_of(camera, middle_of(world.ravens[jetwing])))) < 60

  tab.tap(css(".cards li:first-child .carcass"))
  wait(2s)
  expect_the_whale_to_show(tab, camera_on_carcass(tab, world.habitat.shore.carcasses[whale]), world)
}

test "five cards cover none of their carcasses in a short laptop window, even after Whole coast" {
  set_time_limit(10m)
  tab = open_coast(width: 1280, height: 590)
  var world = world_after(250ms), camera = opening_camera(tab)
  tab.click("Walrus")
  for x in [F32(420), 600, 800] {
    tap(tab, vec2(x, 300))
    world.strand(:walrus, camera.point_under(vec2(x, 300)).x)
  }

  wait(9s)
  expect tab.count(css(".carcass")) == 5
  for _ in 0..2 {
    look(tab)
    for _, carcass in world.habitat.shore.carcasses {
      reach = vec2(0.58, 0.13) * carcass.species.length + 10
      expect_clear(tab, [box_round(camera, carcass.at, reach)])

      // Its back is dark, except where the birds have opened it.
      back = [F32(-0.2), 0, 0.2].map(along => carcass.at + vec2(along, -0.4) * reach)
      expect back.any(at => brightness(color_at(tab, pixel_of(camera, at))) < 130)
    }

    tab.click("Whole coast")
    wait(2s)
    camera = camera_on_coast(tab)
  }
}

// page/camera_clearance.tests draws its layouts from within these bounds.
test "every window within the limits leaves room for the picture, the day and a bird's buttons" {
  set_time_limit(10m)
  tab = open_coast(width: 390, height: 800, has_touch: each(true, false))
  for key in ["p", "u", "u", "u", "u", "6"] { tab.press(key) }
  for target in ["Story of the whale", css(".lineage .name", text: "Jetwing")] { tab.click(target) }
  for width in [360, 390, 480, 600, 666, 667, 720, 721, 844, 1280] {
    for height in [375, 520, 521, 600, 800] {
      if width < 667 and height < 600 { continue }
      tab.resize(width, height)
      (foot, panel) = (tab.bounding_box(css(".foot")), tab.bounding_box(css(".panel")))
      expect foot.y >= max(F64(height) - 270.0, 250.0) and panel.x + panel.width <= 317.0
      expect foot.y - panel.y - panel.height >= if width < 667 { 64.0 } else { 0.0 }
      expect_clear(tab, [tab.bounding_box(css(".masthead"))])
      for button in tab.bounding_boxes(css(".choice button")) {
        expect is_within(button, tab.bounding_box(css(".memories")))
      }
    }
  }
}
