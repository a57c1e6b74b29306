import json
import test_tabs { BrowserTab, css, wait }
import ./helpers { fill_in, open_with, rows, set_off, tally }

with test_tabs

// Another tab saves this while `tab` is frozen in the background, so `tab` doesn't hear of it.
fn save_unheard(tab: BrowserTab, game: Game) {
  tab.store(:local, saves.progress_key, json.encode(Progress { game }), is_heard: false)
}

fn saved_game(tab: BrowserTab) -> Game? {
  json.try_decode<Progress>(try tab.stored(:local, saves.progress_key))?.game
}

test "a tab that has fallen behind catches up, and leaves the newer game alone" {
  tab = open_with(:dairy, [2, 1, 3])
  var newer = Game(:orchard, :by_page(5))
  for id in 0..4 { newer.fill(id, 2) }
  match each("Lift the cloth", "New crate", "Drive over the grid", "Bottle 1, level 3", "Hint") {
    "Lift the cloth" => {
      fill_in(tab, [1, 1, 1])
      save_unheard(tab, newer)
      tab.click("Lift the cloth")
    }
    "Hint" => {
      tab.click("Hint")
      save_unheard(tab, newer)
      tab.click("Ask")
      expect tab.value("Speed") == "90"
    }
    button => {
      save_unheard(tab, newer)
      tab.click(button)
    }
  }

  expect saved_game(tab) == newer
  expect tally(tab) == "0 crossings, par 4 · 136 arrangements fit"
}

test "a tab that has fallen behind on the same crate gets no free crossing" {
  tab = open_with(:dairy, [2, 1, 3])
  var newer = saved_game(tab) else panic("the page was opened on a saved game")
  newer.fill(0, 1)
  save_unheard(tab, newer)
  set_off(tab, 90, "Close")
  wait(4s)
  expect tab.count(css(".run")) == 0 and saved_game(tab) == newer
  set_off(tab, 90, "Close")
  expect tab.count(css(".run")) == 1 and rows(tab).size == 1
}

test "a tab that falls behind with a bottle held doesn't use a guess that it hasn't shown" {
  tab = open_with(:dairy, [2, 1, 3])
  fill_in(tab, [1, 2, 3])
  tab.click("Move Bottle 1")
  tab.press("right")
  var newer = saved_game(tab) else panic("the page was opened on a saved game")
  newer.fill(0, 3)
  save_unheard(tab, newer)
  tab.click(each("Lift the cloth", "Pack for a friend", "Test-drive my guess"))
  expect saved_game(tab) == newer and tab.is_checked("Bottle 1, level 3")
  expect tab.copied() is none and tab.count(css(".slot")) == 0
}

test "a yes to a question doesn't touch a game that another tab has swapped in" {
  tab = open_with(:dairy, [2, 1, 3])
  fill_in(tab, [1])
  (button, yes) = each(("New crate", "Swap crates"), ("Hint", "Ask"))
  tab.click(button)
  var newer = Game(:orchard, :by_page(5))
  newer.fill(0, 2)
  tab.store(:local, saves.progress_key, json.encode(Progress { game: newer }))
  tab.click(yes)
  expect saved_game(tab) == newer
}

test "a whole game can be played when nothing can be saved" {
  tab = open_with(:dairy, [2, 1, 3])
  tab.set_storage_full(true)
  set_off(tab, 90, "Close")
  set_off(tab, 150, "Close")
  fill_in(tab, [2, 1, 3])
  tab.click("Lift the cloth")
  expect tab.count(css("#verdict .won")) == 3
}

test "a covered crate isn't shown as its run is cut short by a road whose cloth is off" {
  tab = open_with(:dairy, [2, 1, 3])
  fill_in(tab, [2, 1, 3])
  tab.click("Lift the cloth")
  helpers.go_to(tab, "Night Run")
  set_off(tab, 300, "Wide")
  wait(1s)
  always(() => tab.count(css(".slot")) <= 3, () => helpers.go_to(tab, "Dairy Lane"))
  expect tab.texts(css(".slot text")) == ["2", "1", "3"]
}
