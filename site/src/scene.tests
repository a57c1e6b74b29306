import test_tabs { css, wait }
import ./helpers { open_with, set_off }

with test_tabs

test "the grid has the chosen spacing, and a run ends in front of the next one" {
  tab = open_with(:dairy, [2, 1, 3])
  expect tab.attribute(css(".grid .bars"), "stroke-dasharray") == "0 22"
  expect tab.attribute(css(".grid"), "transform") == "translate(655 325)"
  set_off(tab, 120, "Wide")
  wait(1s)
  expect tab.count(css(".grid")) == 2
  wait(3s)
  expect tab.attribute(css(".grid .bars"), "stroke-dasharray") == "0 44"
  expect tab.attribute(css(".grid"), "transform") == "translate(655 325)"
}

test "under the cloth, the notes and clinks rise from the middle and no bottle is drawn" {
  tab = open_with(:dairy, [1, 2, 3])
  set_off(tab, 90, "Close")
  wait(1400ms)
  expect tab.texts(css(".note text")) == ["1", "2"]
  wait(950ms)
  expect tab.texts(css(".note text")) == ["clink"]
  expect tab.count(css(".scene .liquid")) == 0
}
