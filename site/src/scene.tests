import test_tabs { css, open_tab, wait }
import ./helpers { fill_in, go_to, lanes, open_with, set_off, tally, uncovered }

with test_tabs

test "the grid has the chosen spacing, and a run ends in front of the next one" {
  tab = open_with(:dairy, [2, 1, 3])
  expect tab.attribute(css(".grid .bars"), "stroke-dasharray") == "0 22"
  expect tab.attribute(css(".grid"), "transform") == "translate(655 325)"
  set_off(tab, 120, "Wide")
  wait(1s)
  expect tab.count(css(".grid")) == 2
  wait(3s)
  expect tab.attribute(css(".grid .bars"), "stroke-dasharray") == "0 44"
  expect tab.attribute(css(".grid"), "transform") == "translate(655 325)"
}

test "under the cloth, the notes and clinks rise from the middle and no bottle is drawn" {
  tab = open_with(:dairy, [1, 2, 3])
  set_off(tab, 90, "Close")
  wait(1000ms)
  (note, tag) = (tab.bounding_box(css(".note circle")), tab.bounding_box(css(".tag")))
  expect tag.x < note.x + note.width / 2.0 < tag.x + tag.width
  wait(400ms)
  expect tab.texts(css(".note text")) == ["1", "2"]
  wait(950ms)
  expect tab.texts(css(".note text")) == ["clink"]
  expect tab.count(css(".scene .liquid")) == 0
}

test "a test drive shows the guess and its own trace, and costs nothing" {
  tab = open_with(:dairy, [2, 1, 3])
  expect tab.is_disabled("Test-drive my guess")
  fill_in(tab, [1, 1, 3])
  tab.click("Test-drive my guess")
  wait(1500ms)
  expect tab.is_visible("Test drive: this is your guess")
  expect uncovered(tab) == "1 1 3"
  expect tab.texts(css(".slot.shaking text")) == ["1", "1"]
  wait(3s)
  expect lanes(tab, "Test drive of 1 1 3") == ["Level 1 2 bottles", "Level 2 none", "Clinks 1 pair"]
  expect tally(tab) == "0 crossings, par 3 · 18 arrangements fit"
  expect tab.count(css(".slot")) == 0 and tab.count(css(".cloth:not(.lifted)")) == 1
}

test "the real crate stays covered when it cuts a test drive short" {
  tab = open_with(:dairy, [2, 1, 3])
  fill_in(tab, [1, 1, 3])
  tab.click("Test-drive my guess")
  tab.click("Drive over the grid")
  expect tab.count(css(".slot")) == 0 and tab.count(css(".cloth:not(.lifted)")) == 1
}

test "a run stops when another tab changes the road" {
  first = open_with(:orchard, [2, 4, 1, 3])
  second = open_tab("/")
  fill_in(first, [1, 1, 4, 2])
  first.click("Test-drive my guess")
  wait(1s)
  go_to(second, "Dairy Lane")
  wait(200ms)
  expect first.count(css(".slot, .note, .lanes")) == 0 and first.count(css(".grid")) == 1
}
