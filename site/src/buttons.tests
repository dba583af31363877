// The buttons that sway a bird, as the viewer finds them on the page.
import shading { vec2 }
import test_tabs { BoundingBox, BrowserTab, css, wait }
import ./life/coast
import ./life/playback { world_after }
import ./life/raven { Raven }
import ./life/world { World }
import ./rules/census { RavenId }
import ./viewing {
  box_round, brightness, camera_on_bird, color_at, expect_clear, let_pass, look, middle_of,
  open_coast, tap,
}

with test_tabs

fn watch(tab: BrowserTab, name: Str) { tab.click(css(".lineage .name", text: name)) }

fn pressed(tab: BrowserTab) -> List<Text> { tab.texts(css(".watched [aria-pressed='true']")) }

// The whale's card, and what the panel says of it.
fn reading(tab: BrowserTab) -> (Text, Text) {
  (tab.texts(css(".state"))[0], tab.texts(css(".memory"))[0])
}

const recruiting = "Saw the whale for itself. Was kept off, so it's recruiting."

// The page has just opened and is paused, with the whale's story beside the coast.
fn watching_jetwing() -> BrowserTab {
  tab = open_coast(width: 1280, height: 800)
  tab.click("Pause")
  tab.click("Story of the whale")
  watch(tab, "Jetwing")
  tab
}

test "Keep quiet shows at once and is noted, for that bird alone, but the morning's flight goes on" {
  set_time_limit(10m)
  tab = watching_jetwing()
  expect reading(tab) == ("2 recruiting", recruiting) and pressed(tab).is_empty()
  tab.click("Keep quiet")
  expect reading(tab)
    == ("1 recruiting", "Saw the whale for itself. Was kept off, but won't share.")
  expect pressed(tab) == ["Keep quiet"]
  note = "Jetwing is urged to keep quiet about the whale."
  expect tab.texts(css(".story-notes li"))[5] == "Day 2 · Dawn {note}"
  expect tab.texts(css(".notes p")).last() == note

  watch(tab, "Cragbill")
  expect tab.texts(css(".choice button")) == ["Call for help", "Keep quiet"]
  expect pressed(tab).is_empty()
  watch(tab, "Hugin")
  expect tab.count(css(".memory .swatch")) == 1 and tab.count(css(".choice")) == 0

  tab.click("Pause")
  let_pass(tab, 13750ms, width: 1280, height: 800)
  expect tab.texts(css(".total")) == ["43"]
  expect tab.texts(css(".knower:has(.badge) .name")) == ["Jetwing", "Cragbill"]
  expect tab.texts(css(".knower:has(.badge) .facts :last-child"))[0] == "20 learned through it"
  expect tab.texts(css(".lineage .badge"))[0] == "called"
}

test "the same button leaves it to the bird again, and the other switches it, by the keys too" {
  set_time_limit(10m)
  tab = watching_jetwing()
  tab.click("Keep quiet")
  tab.press("space")
  expect reading(tab) == ("2 recruiting", recruiting) and pressed(tab).is_empty()
  expect tab.texts(css(".story-notes li"))[6]
    == "Day 2 · Dawn Jetwing is left to decide about the whale."

  for key in ["enter", "shift+tab", "enter"] { tab.press(key) }
  expect reading(tab) == ("2 recruiting", recruiting) and pressed(tab) == ["Call for help"]
  expect tab.texts(css(".notes p")).last() == "Jetwing is urged to call for help with the whale."
  expect tab.count(css(".choice small")) == 0
}

test "a bird that hasn't been kept off keeps the choice to call, and says why it isn't recruiting" {
  set_time_limit(10m)
  tab = watching_jetwing()
  watch(tab, "Duskwing")
  tab.click("Call for help")
  expect reading(tab) == ("2 recruiting", "Saw the whale for itself.")
  expect pressed(tab) == ["Call for help"]
  expect tab.texts(css(".choice small")) == ["Not recruiting until it's kept off."]
}

// Four whales are stranded side by side. The next day a youngster knows of all six carcasses, and
// it's watched during a pause.
fn watch_one_that_knows_six(tab: BrowserTab) -> (World, RavenId) {
  var world = world_after(250ms)
  tab.click("Whale")
  for _ in 0..4 {
    tap(tab, vec2(375, 400))
    world.strand(:whale, 375)
  }

  tab.click("Hurry")
  let_pass(tab, 23s)
  for _ in 0..92 { world.advance(1) }
  bird = world.ravens[8..].first_where(
    raven => world.habitat.shore.carcasses.all(
      (_, carcass) => carcass.feast.knowledge.has(raven.id)
    )
  ) else panic("no youngster knows of all six")
  for key in ["p", "8"] { tab.press(key) }
  tap(tab, middle_of(bird))
  (world, bird.id)
}

test "on a phone, all twelve buttons can be reached, and the bird and the latest note can be seen" {
  set_time_limit(10m)
  tab = open_coast(has_touch: true)
  var (world, bird) = watch_one_that_knows_six(tab)
  expect tab.count(css(".choice button")) == 12
  for (width, height) in [(390, 800), (375, 550), (844, 390), (667, 375)] {
    tab.resize(width, height, pixel_ratio: 2.0)

    // A call that has to wait makes a row taller than having been kept off does.
    for row in 1..=6 {
      for column in [2, 1] {
        button = css(".choice:nth-of-type({row}) button:nth-child({column})")
        tab.tap(button)
        expect tab.attribute(button, "aria-pressed") == "true"
      }
    }

    expect not tab.overflows_horizontally(css(".watched, .memories"))
    expect tab.has_text(css(".notes p:last-child"), "is urged to call for help with the whale.")
    (boxes, cards) = (tab.bounding_boxes(css(".watched, .notes")), tab.bounding_box(css(".cards")))
    expect_clear(tab, [ring_round(world.ravens[bird], tab)])
    expect not boxes[0].overlaps(boxes[1])
    for box in boxes {
      expect box.y >= 0.0 and box.x + box.width <= F64(width) and not box.overlaps(cards)
    }
  }

  // At the roost it would be right behind the panel, if the view didn't move.
  tab.press("h")
  let_pass(tab, 10s, width: 390, height: 800)
  tab.press("p")
  for _ in 0..40 { world.advance(1) }
  tab.resize(390, 800, pixel_ratio: 2.0)
  expect world.ravens[bird].body.distance_to(coast.roost) < 200
  expect_clear(tab, [ring_round(world.ravens[bird], tab)])
}

// Where the watched bird's white ring is in the picture, once the camera has settled.
fn ring_round(bird: Raven, tab: BrowserTab) -> BoundingBox {
  wait(1s)
  look(tab)
  ring = box_round(camera_on_bird(tab, bird), bird.body.in_picture() - vec2(0, 4), vec2(18, 18))
  for x in [ring.x, ring.x + ring.width] {
    side = vec2(F32(x), F32(ring.y + ring.height / 2.0))
    expect [F32(-0.5), 0, 0.5].any(dx => brightness(color_at(tab, side + vec2(dx, 0))) > 250)
  }

  ring
}
