import json
import test_tabs { BrowserTab, css, open_blank_tab, wait }
import ./game { Game }
import ./packing { pack }
import ./progress { Progress }
import ./road { Road }
import ./shaking { Level }

// Opens the page with this crate under the cloth.
pub fn open_with(road: Road, crate: [Level]) -> BrowserTab {
  var seed = 0
  while pack(road, seed) != crate { seed += 1 }
  open_game(Game(road, seed))
}

pub fn open_game(game: Game) -> BrowserTab {
  tab = open_blank_tab()
  tab.set_frame_rate(10)
  tab.store(:local, "progress", json.encode(Progress { game }))
  tab.visit("/")
  tab
}

pub fn set_off(tab: BrowserTab, speed: Int, spacing: Str) {
  tab.type("Speed", "{speed}")
  tab.click(spacing)
  tab.click("Drive over the grid")
}

// Makes a crossing, and waits for the truck to stop.
pub fn drive(tab: BrowserTab, speed: Int, spacing: Str) {
  set_off(tab, speed, spacing)
  wait(6s)
}

// Each lane of a crossing's trace, as its name and its count.
pub fn lanes(tab: BrowserTab, card: Str) -> List<Text> {
  tab.texts(css("[aria-label='{card}'] li"))
}

// The ledger's rows, from the newest.
pub fn rows(tab: BrowserTab) -> List<Text> { tab.texts(css(".ledger tbody tr")) }

pub fn tally(tab: BrowserTab) -> Text { tab.texts(css("#tally")).join("") }

pub fn go_to(tab: BrowserTab, road: Str) { tab.click(css("[role=tab]", showing: road)) }

pub fn fill_in(tab: BrowserTab, guess: [Level]) {
  for slot, level in guess { tab.click("Bottle {slot + 1}, level {level}") }
}
