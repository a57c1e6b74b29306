import test_tabs { css }
import ./helpers { lanes, open_with, rows, set_off }

with test_tabs

test "a new crate asks before it throws work away" {
  tab = open_with(:dairy, [2, 1, 3])
  set_off(tab, 90, "Close")
  tab.click("New crate")
  tab.click("Cancel")
  expect rows(tab).size == 1
  tab.click("New crate")
  tab.click("Swap crates")
  expect rows(tab).is_empty() and lanes(tab, "Crossing 1").is_empty()
  tab.click("New crate")
  expect tab.count(css("dialog")) == 0
}

test "a guess with no crossings isn't thrown away without asking either" {
  tab = open_with(:dairy, [2, 1, 3])
  tab.click("Bottle 3, level 2")
  tab.click("New crate")
  tab.click("Cancel")
  tab.visit("/?crate=dairy-999")
  tab.click("Cancel")
  expect tab.is_checked("Bottle 3, level 2")
}
