// The buttons that sway a bird, as the viewer finds them on the page.
import test_tabs { BrowserTab, css }
import ./viewing { let_pass, open_coast }

with test_tabs

fn watch(tab: BrowserTab, name: Str) { tab.click(css(".lineage .name", text: name)) }

fn pressed(tab: BrowserTab) -> List<Text> { tab.texts(css(".watched [aria-pressed='true']")) }

// The whale's card, and what the panel says of it.
fn reading(tab: BrowserTab) -> (Text, Text) {
  (tab.texts(css(".state"))[0], tab.texts(css(".memory"))[0])
}

const recruiting = "Saw the whale for itself. Was kept off, so it's recruiting."

// The page has just opened and is paused, with the whale's story beside the coast.
fn watching_jetwing() -> BrowserTab {
  tab = open_coast(width: 1280, height: 800)
  tab.click("Pause")
  tab.click("Story of the whale")
  watch(tab, "Jetwing")
  tab
}

test "Keep quiet shows at once and is noted, for that bird alone, but the morning's flight goes on" {
  set_time_limit(10m)
  tab = watching_jetwing()
  expect reading(tab) == ("2 recruiting", recruiting) and pressed(tab).is_empty()
  tab.click("Keep quiet")
  expect reading(tab)
    == ("1 recruiting", "Saw the whale for itself. Was kept off, but won't share.")
  expect pressed(tab) == ["Keep quiet"]
  note = "Jetwing is urged to keep quiet about the whale."
  expect tab.texts(css(".story-notes li"))[5] == "Day 2 · Dawn {note}"
  expect tab.texts(css(".notes p")).last() == note

  watch(tab, "Cragbill")
  expect tab.texts(css(".choice button")) == ["Call for help", "Keep quiet"]
  expect pressed(tab).is_empty()
  watch(tab, "Hugin")
  expect tab.count(css(".memory .swatch")) == 1 and tab.count(css(".choice")) == 0

  tab.click("Pause")
  let_pass(tab, 13750ms, width: 1280, height: 800)
  expect tab.texts(css(".total")) == ["43"]
  expect tab.texts(css(".knower:has(.badge) .name")) == ["Jetwing", "Cragbill"]
  expect tab.texts(css(".knower:has(.badge) .facts :last-child"))[0] == "20 learned through it"
  expect tab.texts(css(".lineage .badge"))[0] == "called"
}

test "the same button leaves it to the bird again, and the other switches it, by the keys too" {
  set_time_limit(10m)
  tab = watching_jetwing()
  tab.click("Keep quiet")
  tab.press("space")
  expect reading(tab) == ("2 recruiting", recruiting) and pressed(tab).is_empty()
  expect tab.texts(css(".story-notes li"))[6]
    == "Day 2 · Dawn Jetwing is left to decide about the whale."

  for key in ["enter", "shift+tab", "enter"] { tab.press(key) }
  expect reading(tab) == ("2 recruiting", recruiting) and pressed(tab) == ["Call for help"]
  expect tab.texts(css(".notes p")).last() == "Jetwing is urged to call for help with the whale."
  expect tab.count(css(".choice small")) == 0
}

test "a bird that hasn't been kept off keeps the choice to call, and says why it isn't recruiting" {
  set_time_limit(10m)
  tab = watching_jetwing()
  watch(tab, "Duskwing")
  tab.click("Call for help")
  expect reading(tab) == ("2 recruiting", "Saw the whale for itself.")
  expect pressed(tab) == ["Call for help"]
  expect tab.texts(css(".choice small")) == ["Not recruiting until it's kept off."]
}
