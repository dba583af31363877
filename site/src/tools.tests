// Where a tool acts, and when it mustn't.
import random { Rng }
import shading { Vec2, vec2 }
import test_tabs { BrowserTab, TestColor, css, wait }
import ./life/playback { world_after }
import ./viewing { camera_on_bird, color_at, let_pass, look, middle_of, open_coast, pixel_of, tap }

with test_tabs

// Samples of the picture in a window of 390 by 800, closer together than a bank of fog is wide.
fn samples(tab: BrowserTab) -> List<TestColor> {
  look(tab)
  List.filled_by(13 * 7, k => color_at(tab, vec2(F32(k % 13) * 30 + 15, F32(k / 13) * 30 + 320)))
}

fn whole_coast(tab: BrowserTab) -> List<TestColor> {
  tab.press("c")
  wait(3s)
  samples(tab)
}

fn drag_one_finger(tab: BrowserTab, from: Vec2, to: Vec2) {
  tab.finger_down(css("canvas"), F64(from.x), F64(from.y))
  tab.finger_move(css("canvas"), F64(to.x), F64(to.y))
  tab.finger_up()
}

fn pinch_and_slip(tab: BrowserTab) {
  canvas = css("canvas")
  tab.finger_down(canvas, 200.0, 420.0, finger: 1)
  tab.finger_down(canvas, 300.0, 420.0, finger: 2)
  tab.finger_move(canvas, 190.0, 420.0, finger: 1)
  tab.finger_move(canvas, 310.0, 420.0, finger: 2)
  tab.finger_up(finger: 1)
  tab.finger_move(canvas, 311.0, 420.0, finger: 2)
  tab.finger_up(finger: 2)
}

test "a pinch whose last finger slips only zooms, with Fog or Wind in hand" {
  set_time_limit(10m)
  tab = open_coast(width: 390, height: 800, has_touch: true)
  tab.click("Fog")
  pinch_and_slip(tab)
  wait(13750ms)
  expect tab.texts(css(".knowers"))[0] == "3 saw it · 40 followed, of 180"

  tab.click("Pause")
  clear = whole_coast(tab)
  drag_one_finger(tab, vec2(290, 420), vec2(320, 420))
  foggy = samples(tab)
  expect foggy != clear

  tab.click("Wind")
  pinch_and_slip(tab)
  expect samples(tab) != foggy and whole_coast(tab) == foggy
}

// Two fingers land, and then up to three land, slide and lift in any order until none is left. The
// third lands on a card. The key for the tool is pressed now and then too.
fn fumble(tab: BrowserTab, edit rng: Rng) {
  var down = List<Int>(), landings = 0
  while landings < 2 or not down.is_empty() {
    finger = rng.between(1, 3)
    (target, x, y) = if finger == 3 {
      (css(".cards li:first-child .carcass"), 60.0, 30.0)
    } else {
      (css("canvas"), F64(finger) * 110.0 + rng.float() * 20.0, 410.0 + rng.float() * 20.0)
    }

    if not down.has(finger) {
      if landings >= 4 { continue }
      tab.finger_down(target, x, y, finger: finger)
      down.push(finger)
      landings += 1
    } else if landings >= 2 {
      match rng.below(4) {
        0 | 1 => {
          tab.finger_up(finger: finger)
          down.retain(other => other != finger)
        }
        2 => tab.finger_move(target, x, y, finger: finger)
        else => if finger != 3 { tab.press("u") }
      }
    }
  }
}

test "from a second finger's landing until all have lifted, no tool acts" {
  set_time_limit(10m)
  tab = open_coast(width: 390, height: 800, has_touch: true)
  for key in ["p", "6"] { tab.press(key) }
  clear = whole_coast(tab)

  // What one finger has drawn stays when a second lands.
  tab.finger_down(css("canvas"), 100.0, 420.0)
  tab.finger_move(css("canvas"), 150.0, 420.0)
  tab.finger_down(css("canvas"), 250.0, 420.0, finger: 2)
  tab.cancel_touch()
  foggy = samples(tab)
  expect foggy != clear

  var rng = random.new(1)
  for tool in ["Fog", "Wind", "Seal", "Watch"] {
    tab.click(tool)
    for _ in 0..8 { fumble(tab, edit rng) }
    expect whole_coast(tab) == foggy
    expect tab.count(css(".carcass")) == 2 and tab.count(css(".watched")) == 0
  }

  tab.press("u")
  expect tab.count(css(".watched")) == 1
}

test "a tap on the middle of a bird's body watches it and not the one behind, from afar or close up" {
  set_time_limit(10m)
  ravens = world_after(25s).ravens
  (sootruff, frostcap) = (ravens[61], ravens[85])
  tab = open_coast()
  let_pass(tab, 24750ms)
  for button in ["Pause", "Watch"] { tab.click(button) }
  tap(tab, vec2(304, 534))
  expect tab.texts(css(".watched h2")) == ["Sootruff"]

  wait(2s)
  var camera = camera_on_bird(tab, sootruff)
  for _ in 0..5 { tab.press("+") }
  camera.steer(Vec2.zero(), 10)
  tap(tab, pixel_of(camera, sootruff.body.in_picture() - vec2(0, 4)))
  expect tab.texts(css(".watched h2")) == ["Sootruff"]
  tap(tab, pixel_of(camera, middle_of(frostcap)))
  expect tab.texts(css(".watched h2")) == ["Frostcap"]
}
