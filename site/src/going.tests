// Where the view goes, as the viewer presses cards and names.
import shading { vec2 }
import test_tabs { BrowserTab, TestColor, css, wait }
import ./life/playback { world_after }
import ./viewing {
  brightness, camera_on_carcass, color_at, look, open_coast, opening_camera, pixel_of,
}

with test_tabs

const jetwing = 153

fn paused_coast() -> BrowserTab {
  tab = open_coast(width: 1280, height: 800)
  tab.click("Pause")
  tab
}

// Samples from all over the picture, which stands still during a pause.
fn samples(tab: BrowserTab) -> List<TestColor> {
  look(tab)
  List.filled_by(40, k => color_at(tab, vec2(F32(k % 8) * 160 + 80, F32(k / 8) * 120 + 100)))
}

fn press_and_wait(tab: BrowserTab, target: Str) {
  tab.click(target)
  wait(2s)
}

test "a second press on a card goes back to the whole coast" {
  set_time_limit(10m)
  tab = paused_coast()
  whole_coast = samples(tab)
  press_and_wait(tab, css(".cards li:first-child .carcass"))
  expect samples(tab) != whole_coast
  press_and_wait(tab, css(".cards li:first-child .carcass"))
  expect samples(tab) == whole_coast
}

test "a card takes the view from a watched bird, its name brings it back, and Stop watching ends it" {
  set_time_limit(10m)
  (tab, world) = (paused_coast(), world_after(250ms))
  whole_coast = samples(tab)
  for target in ["Story of the whale", css(".lineage .name", text: "Jetwing"), "Close"] {
    tab.click(target)
  }

  press_and_wait(tab, css(".cards li:last-child .carcass"))
  look(tab)
  walrus = world.habitat.shore.carcasses[2]
  neck = color_at(tab, pixel_of(camera_on_carcass(tab, walrus), walrus.at - vec2(18, 8)))
  expect brightness(neck) < 130 and neck.r > neck.b + 15
  expect tab.texts(css(".watched h2")) == ["Jetwing"]

  // The ring reaches 18 from the bird, which is 33 pixels here, and 14 from afar.
  press_and_wait(tab, css(".watched h2 .name"))
  look(tab)
  expect [F32(607), 673].all(x => brightness(color_at(tab, vec2(x, 393))) == 255)

  press_and_wait(tab, "Stop watching")
  expect samples(tab) == whole_coast and tab.count(css(".watched")) == 0
  middle = pixel_of(opening_camera(tab), world.ravens[jetwing].body.in_picture() - vec2(0, 4))
  expect [F32(-14), 14].all(dx => brightness(color_at(tab, middle + vec2(dx, 0))) < 245)
}
