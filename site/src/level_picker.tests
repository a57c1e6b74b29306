import test_tabs { css, open_tab }
import ./helpers { fill_in, go_to, open_with }
import ./road { Road }

with test_tabs

test "the up arrow fills a bottle higher" {
  tab = open_with(:dairy, [2, 1, 3])
  fill_in(tab, [2])
  tab.press_in("Bottle 1, level 2", "up")
  expect tab.is_checked("Bottle 1, level 3")
}

test "on every road, the arrow keys go from mark to mark the way that they point" {
  tab = open_tab("/")
  for road in Road.all {
    go_to(tab, road.title)
    fill_in(tab, [1])
    for (key, direction) in [("up", -1.0), ("down", 1.0)] {
      for _ in 1..road.levels {
        before = tab.bounding_box(css(".mark :checked")).y
        tab.press(key)
        expect (tab.bounding_box(css(".mark :checked")).y - before) * direction > 0.0
      }
    }

    expect tab.is_checked("Bottle 1, level 1")
  }
}
