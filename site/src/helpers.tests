import json
import test_tabs { BrowserTab, css, open_blank_tab, wait }
import ./crate { Reading, listen }
import ./game { Game }
import ./packing { pack }
import ./progress { Progress }
import ./road { Road }
import ./saves
import ./shaking { Level }

// Groups the arrangements by all that can be heard of them. A crate is fair if it shares its group
// with nothing but its mirror image.
pub fn fair_crates(road: Road) -> Set<List<Level>> {
  var groups = Map<List<Reading>, List<List<Level>>>()
  crossings = road.crossings()
  for crate in road.arrangements() {
    groups.get_or_insert(crossings.map(it => listen(crate, it)), []).push(crate)
  }

  var fair = Set<List<Level>>()
  for _, group in groups {
    if group.size == 1 or (group.size == 2 and group[0] == group[1].reversed()) {
      for crate in group { fair.add(crate) }
    }
  }

  fair
}

// Opens the page in a new tab, at a frame rate that keeps a crossing quick to test. Each browser
// has its own storage, and `stored` is put there before the page loads.
pub fn open_page(address: Str, browser: Str = "tab", stored: [(Str, Str)] = []) -> BrowserTab {
  tab = open_blank_tab(browser)
  tab.set_frame_rate(10)
  for (key, text) in stored { tab.store(:local, key, text) }
  tab.visit(address)
  tab
}

pub fn open_game(game: Game) -> BrowserTab {
  open_page("/", stored: [(saves.progress_key, save_of(game))])
}

// Opens the page with this crate under the cloth.
pub fn open_with(road: Road, crate: [Level]) -> BrowserTab {
  var seed = 0
  while pack(road, seed) != crate { seed += 1 }
  open_game(Game(road, :by_page(seed)))
}

// Opens the crate that has this code, and turns By ear on.
pub fn open_by_ear(code: Str) -> BrowserTab {
  tab = open_page("/?crate={code}")
  tab.click("By ear")
  tab
}

pub fn set_off(tab: BrowserTab, speed: Int, spacing: Str) {
  tab.type("Speed", "{speed}")
  tab.click(spacing)
  tab.click("Drive over the grid")
}

// Makes a crossing, and waits for the truck to stop.
pub fn drive(tab: BrowserTab, speed: Int, spacing: Str) {
  set_off(tab, speed, spacing)
  wait(6s)
}

// Each lane of a crossing's trace, as its name and its count.
pub fn lanes(tab: BrowserTab, card: Str) -> List<Text> {
  tab.texts(css("[aria-label='{card}'] li"))
}

// The ledger's rows, from the newest.
pub fn rows(tab: BrowserTab) -> List<Text> { tab.texts(css(".ledger tbody tr")) }

pub fn tally(tab: BrowserTab) -> Text { tab.texts(css("#tally")).join("") }

pub fn go_to(tab: BrowserTab, road: Str) { tab.click(css("[role=tab]", showing: road)) }

pub fn selected_road(tab: BrowserTab) -> Text {
  tab.texts(css("[role=tab][aria-selected=true] .road-name")).join(", ")
}

pub fn fill_in(tab: BrowserTab, guess: [Level]) {
  for slot, level in guess { tab.click("Bottle {slot + 1}, level {level}") }
}

// Writes a row of the ledger from the left, where "?" is a blank.
pub fn write_row(tab: BrowserTab, crossing: Int, numbers: Str) {
  fields = count_fields(tab, crossing)
  for index, number in numbers.split(' ').list() { tab.type(fields[index], number) }
}

pub fn written_row(tab: BrowserTab, crossing: Int) -> Text {
  count_fields(tab, crossing).map(field => tab.value(field).pad_end(1, fill: '?')).join(" ")
}

fn count_fields(tab: BrowserTab, crossing: Int) -> List<Text> {
  levels = Road.night.all_levels().map(level => "Level {level} bottles, crossing {crossing}")
  levels.filter(label => tab.is_visible(label)) + ["Clinks, crossing {crossing}"]
}

pub fn lift_with(tab: BrowserTab, guess: [Level]) {
  fill_in(tab, guess)
  tab.click("Lift the cloth")
}

// The levels of the bottles on the truck, which are drawn only if they have no cloth.
pub fn uncovered(tab: BrowserTab) -> Text { tab.texts(css(".slot text")).join(" ") }

pub const every_star: List<Text> = ["Right", "Certain", "Thrifty"]

// The stars that the result shows as won.
pub fn stars_won(tab: BrowserTab) -> List<Text> { tab.texts(css("#verdict .won b")) }

// Presses a button that copies a link, and gives that link from its path on.
pub fn link_from(tab: BrowserTab, button: Str = "Copy a link to this crate") -> Text {
  tab.click(button)
  (_, some(address)) = (tab.copied() else "").cut_text("://") else panic("no link was copied")
  (_, some(path)) = address.cut('/') else panic("the link has no path")
  "/{path}"
}

pub fn save_in(tab: BrowserTab) -> Text? { tab.stored(:local, saves.progress_key) }

pub fn saved_game(tab: BrowserTab) -> Game? { json.try_decode<Progress>(try save_in(tab))?.game }

// Replaces the save, as another tab would. A tab that's frozen in the background doesn't hear of
// it.
pub fn set_save(tab: BrowserTab, text: Str?, is_heard: Bool = true) {
  tab.store(:local, saves.progress_key, text, is_heard: is_heard)
}

pub fn save_of(game: Game) -> Text { json.encode(Progress { game }) }
