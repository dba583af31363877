// A carcass's story, and the birds' names, as the viewer finds them on the page.
import shading { vec2 }
import test_tabs { BoundingBox, BrowserTab, css, role, wait }
import ./life/names { name_of }
import ./life/playback { world_after }
import ./rules/census { raven_count }
import ./viewing { let_pass, middle_of, open_coast, tap }

with test_tabs

fn watched(tab: BrowserTab) -> List<Text> { tab.texts(css(".watched h2")) }

test "a name in a note on the coast watches that bird, and so does one in the watched bird's panel" {
  set_time_limit(10m)
  tab = open_coast()
  tab.click("Pause")
  name = tab.texts(css(".notes .name"))[0]
  tab.click(css(".notes .name", text: name))
  expect watched(tab) == [name] and tab.count(css(".carcass")) == 2

  follower = world_after(250ms).ravens.first_where(raven => raven.errand is :following(_, _))
    else panic("nobody follows")
  :following(leader, _) = follower.errand else panic("it has no leader")
  tab.click("Watch")
  tap(tab, middle_of(follower))
  expect tab.texts(css(".doing")) == ["Following {name_of(leader)}, in hope"]
  tab.press_in(css(".doing .name"), "enter")
  expect watched(tab) == [name_of(leader)]
}

// Residents, youngsters before word was out, youngsters after, and left.
fn shares(tab: BrowserTab) -> List<Int> {
  tab.texts(css(".shares strong")).map(text => text.to_int() else panic("a share isn't a number"))
}

test "a card's story keeps up with its card while the tools work beside it, until Escape" {
  set_time_limit(10m)
  tab = open_coast(width: 1280, height: 800)
  tab.click("Story of the whale")
  expect tab.texts(css(".reader h2")) == ["Whale at West Stack"]
  for box in tab.bounding_boxes(css("canvas, .toolbar, .cards, .notes")) {
    expect box.x + box.width <= tab.bounding_box(css(".reader")).x
  }

  tap(tab, vec2(400, 400))
  tab.press_in(css(".pages"), "1")
  for key in ["right", "right", "right", "u"] { tab.press(key) }
  wait(14s)
  expect tab.texts(css(".carcass strong")) == ["Whale", "Seal", "Fish", "Walrus"]
  expect shares(tab).sum() == 1500 and shares(tab)[2] > 0
  expect tab.texts(css(".portions"))[0].starts_with("{shares(tab)[3]} left")

  tab.click(css(".finder .name"))
  expect watched(tab) == ["Jetwing"]

  // With the help open over a story, Escape closes one at a time.
  tab.click("How it works")
  tab.press("escape")
  expect tab.count(role(:dialog)) == 0 and tab.count(css(".reader")) == 1
  tab.press("escape")
  expect tab.count(css(".reader")) == 0 and tab.is_focused("Story of the whale")
}

test "a carcass that's stranded during a pause has a story at once" {
  set_time_limit(10m)
  tab = open_coast(width: 1280, height: 800)
  for key in ["p", "u"] { tab.press(key) }
  wait(250ms)
  tab.click("Story of the seal")
  expect tab.texts(css(".times li")) == ["Stranded Day 2 · Dawn"]
  expect shares(tab) == [0, 0, 0, 80]
  expect tab.texts(css(".finder")) == ["No youngster has found it yet."]
}

test "on a phone a story fills the screen, and a name in it closes it" {
  set_time_limit(10m)
  (width, height) = each((390, 800), (844, 390))
  tab = open_coast(width: width, height: height)
  tab.click("Story of the whale")
  expect tab.bounding_box(css(".reader")).width == F64(width)
  tab.press_in(css(".story-notes li:nth-child(4) .name"), "enter")
  expect watched(tab) == ["Jetwing"] and tab.count(css(".reader")) == 0
  expect tab.is_focused("Story of the whale")

  tab.press("enter")
  tab.press_in(css(".lineage"), "enter")
  expect watched(tab) == ["Hugin"] and tab.count(css(".reader")) == 0
}

test "a story fills a window up to 720 wide, or up to 960 by 520, and is otherwise 400 wide" {
  set_time_limit(10m)
  tab = open_coast(width: 1280, height: 800)
  for target in ["Pause", "Story of the whale"] { tab.click(target) }
  for (width, height, story_width) in [
    (720, 800, 720.0),
    (960, 520, 960.0),
    (721, 800, 400.0),
    (961, 520, 400.0),
    (960, 521, 400.0),
  ] {
    tab.resize(width, height)
    expect tab.bounding_box(css(".reader")).width == story_width
  }
}

test "a resident that's watched from a story has its shore, its errand and its news in the panel" {
  set_time_limit(10m)
  tab = open_coast(width: 1280, height: 800)
  for target in ["Pause", "Story of the whale", css(".lineage .name", text: "Hugin")] {
    tab.click(target)
  }

  expect tab.texts(css(".watched small, .watched p"))
    == ["West Stack resident, hungry", "Guarding the whale", "Saw the whale for itself."]
}

test "the list opens by button or by key, keeps up with the world, and leads to each story" {
  set_time_limit(10m)
  tab = open_coast(width: 1280, height: 800)
  tab.click("Stories")
  tab.press("u")
  wait(250ms)
  expect tab.texts(css(".contents td")).chunks(5).map(cells => cells.join(", ")) == [
    "Seal, River Mouth, Day 2, 0, No finder",
    "Walrus, East Head, Day 1, 2, 0",
    "Whale, West Stack, Day 1, 3, 0",
  ]

  tab.click(css(".row-link", text: "Walrus"))
  expect tab.texts(css(".reader h2")) == ["Walrus at East Head"]
  tab.click("All stories")
  tab.press("escape")
  expect tab.count(css(".reader")) == 0
  tab.press("s")
  tab.resize(390, 800)
  expect tab.count(css(".row-link")) == 3 and not tab.overflows_horizontally(css(".contents"))
}

test "a story stays open and whole when it drops off the list, and after its bones are gone" {
  set_time_limit(10m)
  tab = open_coast(width: 1280, height: 800)
  for key in ["1", "u", "h"] { tab.press(key) }
  wait(250ms)
  tab.click("Story of the fish")
  let_pass(tab, 20s, width: 1280, height: 800)
  whole = tab.texts(css(".reader"))
  expect shares(tab)[3] == 0 and tab.has_text(css(".story-notes"), "The fish is picked clean.")

  tab.resize(160, 100)
  for _ in 0..30 {
    for _ in 0..3 { tab.press("u") }
    wait(4s)
  }

  let_pass(tab, 1s, width: 1280, height: 800)
  expect tab.texts(css(".reader")) == whole

  // It was the only one to be stranded on Day 2.
  for key in ["escape", "s"] { tab.press(key) }
  days = tab.texts(css(".contents td:nth-child(3)"))
  expect 12 < days.size <= 18 and not days.has("Day 2")
}

// A bird's row in the tree, or a part of it.
fn row(name: Str, part: Str = "") -> Text {
  id = List.filled_by(raven_count, raven => name_of(raven)).find_where(other => other == name)
    else panic("no such bird")
  css("[data-bird='{id}'] {part}")
}

test "the whale's tree starts folded, grows with a branch still open, and its names are pressed" {
  set_time_limit(10m)
  tab = open_coast(width: 1280, height: 800)
  tab.click("Story of the whale")
  expect tab.texts(css("[aria-level='1'] .name"))
    == ["Hugin", "Munin", "Jetwing", "Cragbill", "Duskwing"]
  expect tab.texts(css(".who:has(.crown) .name")) == ["Hugin", "Munin"]
  expect tab.texts(css(".who:has(.badge) .name")) == ["Jetwing", "Cragbill"]
  expect tab.texts(css(".lineage .badge")) == ["called", "called"]
  expect tab.texts(row("Duskwing", ".facts")) == ["Day 1 · Daylight, took 0, 0 learned through it"]

  let_pass(tab, 6s, width: 1280, height: 800)
  expect tab.count(css(".knower")) == 5
  tab.click(row("Jetwing", ".facts"))
  expect 5 < tab.count(css(".knower")) < 25 and watched(tab).is_empty()

  let_pass(tab, 7750ms, width: 1280, height: 800)
  expect tab.attribute(row("Jetwing"), "aria-expanded") == "true"
  expect tab.texts(css(".story-notes li")).filter(note => note.contains("Word of"))
    == ["Day 2 · Daylight Word of the whale is out: 20 youngsters know."]
  expect shares(tab)[1] == 0
  expect shares(tab)[3] == world_after(14s).habitat.shore.carcasses[1].feast.food.remaining
  expect tab.texts(css(".total, .key > span")) == ["43", "3 saw it", "40 followed", "Night"]
  expect tab.texts(css(".milestone")) == ["Word is out"] and tab.count(css(".chart .night")) == 1
  expect tab.texts(css(".times li")) == ["Stranded Day 1 · Dawn", "Word got out Day 2 · Daylight"]

  // The scale runs to 60.
  plot = tab.bounding_box(css(".daylight"))
  expect tab.bounding_boxes(css(".chart path"))
      .map(area => (area.height / plot.height * 60.0).round())
    == [43.0, 3.0]

  tab.click(row("Jetwing", ".tree-arrow"))
  expect tab.texts(css(".facts :last-child"))
    == [0, 0, 20, 20, 0].map(count => "{count} learned through it")
  tab.click(row("Cragbill", ".name"))
  expect watched(tab) == ["Cragbill"]

  // The tree has the arrows and Enter, and the page keeps its shortcuts.
  for key in ["up", "h", "enter"] { tab.press(key) }
  expect watched(tab) == ["Jetwing"] and tab.attribute("Hurry", "aria-pressed") == "true"
}

test "what's being read stays put, as birds are added above it" {
  set_time_limit(10m)
  tab = open_coast(width: 390, height: 500)
  tab.click("Story of the whale")
  wait(5s)
  tab.click(row("Jetwing", ".facts"))
  tab.scroll_by(css(".pages"), 0.0, 2000.0)
  wait(250ms)
  (note, tree) = (css(".story-notes li:first-child"), css(".lineage"))
  (note_top, tree_height) = (tab.bounding_box(note).y, tab.bounding_box(tree).height)
  wait(9s)
  expect tab.bounding_box(tree).height > tree_height
  expect (tab.bounding_box(note).y - note_top).abs() < 1.0
}

test "a bird that's being read in the tree stays put, as a branch above it grows" {
  set_time_limit(10m)
  tab = open_coast(width: 390, height: 500)
  tab.click("Story of the whale")
  wait(5750ms)
  for name in ["Cragbill", "Jetwing"] { tab.click(row(name, ".facts")) }
  tab.scroll_by(
    css(".pages"),
    0.0,
    tab.bounding_box(row("Cragbill")).y - tab.bounding_box(css(".pages")).y + 5.0,
  )
  (top, jetwing) =
    (tab.bounding_box(row("Cragbill")).y, tab.texts(row("Jetwing", ".facts :last-child")))
  wait(3s)
  expect jetwing != tab.texts(row("Jetwing", ".facts :last-child"))
  tab.click(row("Cragbill", "+ * .facts"))
  expect (tab.bounding_box(row("Cragbill")).y - top).abs() < 1.0
}

test "no milestone's line runs through a label, as the whale's chart grows" {
  set_time_limit(10m)
  tab = open_coast(width: 390, height: 800)
  tab.click("Story of the whale")
  tab.press("h")
  var days_with_both = Set<Text>()
  while shares(tab)[3] > 0 {
    let_pass(tab, 5s, width: 390, height: 800)
    (labels, chart) = (tab.bounding_boxes(css(".milestone text")), tab.bounding_box(css(".chart")))
    lines = tab.bounding_boxes(css(".milestone line"))
    for label in labels {
      expect chart.x <= label.x and label.x + label.width <= chart.x + chart.width
      expect not lines.any(
        line => BoundingBox { ..line, x: line.x - 1.0, width: 2.0 }.overlaps(label)
      )
    }

    if labels.size == 2 {
      days_with_both.add(tab.texts(css(".chart > text:not(.total)")).last() else "")
    }
  }

  expect days_with_both.has("Day 4")
}

test "every bird and note of the finished whale can be reached, without scrolling sideways" {
  set_time_limit(10m)
  width = each(390, 1280)
  tab = open_coast(width: width, height: 800)
  tab.click("Story of the whale")
  tab.press("h")
  while shares(tab)[3] > 0 { let_pass(tab, 20s, width: width, height: 800) }
  tab.press("p")

  expect tab.texts(css(".milestone")) == ["Word is out", "Common knowledge"]
  (chart, labels) = (tab.bounding_box(css(".chart")), tab.bounding_boxes(css(".chart text")))
  for k, label in labels {
    expect label.height >= 12.0 and not labels[..k].any(other => other.overlaps(label))
    expect chart.x <= label.x and label.x + label.width <= chart.x + chart.width <= F64(width)
  }

  // Go down the tree by the keys, unfolding each branch on the way.
  var reached = List<Text>()
  tab.press_in(css(".lineage"), "home")
  loop {
    id = tab.attribute(css(".lineage"), "aria-activedescendant") else panic("no row is current")
    name = tab.texts(css("[id='{id}'] .name"))[0]
    if reached.last() == name { break }
    reached.push(name)
    (bird, pages) = (tab.bounding_box(row(name, ".knower")), tab.bounding_box(css(".pages")))
    expect bird.x + bird.width <= pages.x + pages.width
    expect pages.y - 1.0 <= bird.y and bird.y + bird.height <= pages.y + pages.height + 1.0
    if tab.attribute(row(name), "aria-expanded") == "false" { tab.press("right") }
    tab.press("down")
  }

  expect reached.sorted()
    == world_after(500s).journal.stories[1].learnings.keys().map(name_of).sorted()
  expect not tab.overflows_horizontally(css(".lineage"))
    and not tab.overflows_horizontally(css(".pages"))
  tab.scroll_by(css(".pages"), 0.0, 10000.0)
  last = tab.bounding_box(css(".story-notes li:last-child"))
  expect last.y + last.height <= 800.0 and last.x + last.width <= F64(width)
}
