import test_tabs { css, wait }
import ./game { Game }
import ./helpers {
  fill_in, lift_with, open_with, rows, save_of, saved_game, set_off, set_save, tally, uncovered,
}

with test_tabs

test "a tab that has fallen behind catches up, and leaves the newer game alone" {
  tab = open_with(:dairy, [2, 1, 3])
  var newer = Game(:orchard, :by_page(5))
  for id in 0..4 { newer.fill(id, 2) }
  match each("Lift the cloth", "New crate", "Drive over the grid", "Bottle 1, level 3", "Hint") {
    "Lift the cloth" => {
      fill_in(tab, [1, 1, 1])
      set_save(tab, save_of(newer), is_heard: false)
      tab.click("Lift the cloth")
    }
    "Hint" => {
      tab.click("Hint")
      set_save(tab, save_of(newer), is_heard: false)
      tab.click("Ask")
      expect tab.value("Speed") == "90"
    }
    button => {
      set_save(tab, save_of(newer), is_heard: false)
      tab.click(button)
    }
  }

  expect saved_game(tab) == newer
  expect tally(tab) == "0 crossings, par 4 · 136 arrangements fit"
}

test "a tab that has fallen behind on the same crate gets no free crossing" {
  tab = open_with(:dairy, [2, 1, 3])
  var newer = saved_game(tab) else panic("the page was opened on a saved game")
  newer.fill(0, 1)
  set_save(tab, save_of(newer), is_heard: false)
  set_off(tab, 90, "Close")
  wait(4s)
  expect tab.count(css(".run")) == 0 and saved_game(tab) == newer
  set_off(tab, 90, "Close")
  expect tab.count(css(".run")) == 1 and rows(tab).size == 1
}

test "a tab that falls behind with a bottle held doesn't use a guess that it hasn't shown" {
  tab = open_with(:dairy, [2, 1, 3])
  fill_in(tab, [1, 2, 3])
  tab.click("Move Bottle 1")
  tab.press("right")
  var newer = saved_game(tab) else panic("the page was opened on a saved game")
  newer.fill(0, 3)
  set_save(tab, save_of(newer), is_heard: false)
  tab.click(each("Lift the cloth", "Pack for a friend", "Test-drive my guess"))
  expect saved_game(tab) == newer and tab.is_checked("Bottle 1, level 3")
  expect tab.copied() is none and tab.count(css(".slot")) == 0
}

test "a covered crate isn't shown as its run is cut short by a road whose cloth is off" {
  tab = open_with(:dairy, [2, 1, 3])
  lift_with(tab, [2, 1, 3])
  helpers.go_to(tab, "Night Run")
  set_off(tab, 300, "Wide")
  wait(1s)
  always(() => tab.count(css(".slot")) <= 3, () => helpers.go_to(tab, "Dairy Lane"))
  expect uncovered(tab) == "2 1 3"
}
