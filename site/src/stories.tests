// A carcass's story, and the birds' names, as the viewer finds them on the page.
import test_tabs { BrowserTab, css, role, wait }
import ./life/names { name_of }
import ./viewing { let_pass, open_coast, tap, world_after }

with test_tabs

fn watched(tab: BrowserTab) -> List<Text> { tab.texts(css(".watched h2")) }

test "a name in a note on the coast watches that bird, and so does one in the watched bird's panel" {
  set_time_limit(10m)
  tab = open_coast()
  tab.click("Pause")
  name = tab.texts(css(".notes .name"))[0]
  tab.click(css(".notes .name", text: name))
  expect watched(tab) == [name] and tab.count(css(".carcass")) == 2

  follower = world_after(1).ravens.first_where(raven => raven.errand is :following(_, _))
    else panic("nobody follows")
  :following(leader, _) = follower.errand else panic("it has no leader")
  tab.click("Watch")
  tap(tab, follower.body.in_picture())
  expect tab.texts(css(".doing")) == ["Following {name_of(leader)}, in hope"]
  tab.press_in(css(".doing .name"), "enter")
  expect watched(tab) == [name_of(leader)]
}
