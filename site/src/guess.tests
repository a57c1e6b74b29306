import test_tabs { BrowserTab, css, wait }
import ./helpers { fill_in, go_to, open_with }

with test_tabs

// The marks that are under the liquid, from the first bottle to the last, and from each one's base.
fn wet_marks(tab: BrowserTab) -> Text {
  var marks = ""
  for slot in 1..=tab.count(css(".picker")) {
    marks.add(tab.texts(css(".shelf li:nth-child({slot}) .mark.under")).reversed().join(""))
  }

  marks
}

test "a half-made guess outlasts a reload and a visit to another road" {
  tab = open_with(:dairy, [2, 1, 3])
  fill_in(tab, [3, 1])
  tab.reload()
  go_to(tab, "Moor Road")
  expect wet_marks(tab) == "" and tab.count(css(".mark :checked")) == 0
  go_to(tab, "Dairy Lane")
  expect wet_marks(tab) == "1231"
  expect tab.is_checked("Bottle 1, level 3") and tab.is_checked("Bottle 2, level 1")
  expect (tab.attribute(css(".picker .liquid.level-3"), "d") else "").starts_with("M 3.5 42 ")
  expect (tab.attribute(css(".picker .liquid.level-1"), "d") else "").starts_with("M 3.5 95.3 ")
}

test "a bottle can be moved by its handle, and is then named by its new slot" {
  tab = open_with(:dairy, [2, 1, 3])
  fill_in(tab, [3, 1, 2])
  tab.press_in(css(".shelf li:first-child button"), "space")
  tab.press("right")
  tab.press("space")
  expect wet_marks(tab) == "112312"
  tab.click("Bottle 1, level 2")
  expect wet_marks(tab) == "1212312"
}

test "a bottle can be dragged to the other end of the crate" {
  tab = open_with(:dairy, [2, 1, 3])
  fill_in(tab, [3, 1, 2])
  tab.drag("Move Bottle 3", "Move Bottle 1")
  wait(1s)
  expect wet_marks(tab) == "121231"
}
