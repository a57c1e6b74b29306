// What earlier versions saved, sharing a site with other pages, and saves that go wrong. Each
// pinned save is written out, so that no change to the code can change it.
import random
import test_tabs { BrowserTab, css, open_blank_tab, open_tab }
import ./helpers {
  drive, every_star, go_to, lift_with, link_from, open_page, open_with, rows, save_in,
  selected_road, set_off, set_save, stars_won, tally, uncovered, write_row, written_row,
}

with test_tabs

fn is_muted(tab: BrowserTab) -> Bool { tab.attribute("Mute", "aria-pressed") == "true" }

// This is as the first version of the page saved it.
const first_version_save = [
  `{"game":{"road":"night","seed":3,"bottles":[{"id":1,"level":5},{"id":0,"level":3},`,
  `{"id":2,"level":2},{"id":3,"level":3},{"id":4,"level":4},{"id":5,"level":5}],`,
  `"heard":[{"speed":420,"spacing":"wide"}],"was_helped":false,"is_lifted":false},`,
  `"waiting":[{"road":"dairy","seed":0,"bottles":[{"id":0},{"id":1},{"id":2}],`,
  `"heard":[{"speed":150,"spacing":"close"}],"was_helped":true,"is_lifted":false}],`,
  `"best":{"moor":2}}`,
].join("")

test "what the first version saved still means the same crates, traces and stars" {
  tab = open_tab("/")
  tab.store(:local, "progress", first_version_save)
  tab.reload()
  expect rows(tab) == ["1 4.2 m/s, 20 cm · ×1 ×2 ×1 ×2 5 fits"]
  expect tab.is_visible("Moor Road 2 of 3 stars") and not tab.is_checked("By ear")
  tab.click("Lift the cloth")
  expect tab.texts(css("figure")) == ["Under the cloth 5 4 3 2 3 5", "Your guess 5 3 2 3 4 5"]
  go_to(tab, "Dairy Lane")
  expect rows(tab) == ["1 1.5 m/s, 10 cm · ×1 ×1 1"]
}

// This is as it was saved when crates were first packed by hand.
const save_of_a_packed_crate = [
  `{"game":{"road":"dairy","seed":19720,"is_packed_by_hand":true,`,
  `"bottles":[{"id":0,"level":3},{"id":1,"level":2},{"id":2,"level":1}]}}`,
].join("")

test "a saved crate that was packed by hand still has its bottles, and wins its own stars" {
  tab = open_tab("/")
  tab.store(:local, "progress", save_of_a_packed_crate)
  tab.reload()
  tab.click("Lift the cloth")
  expect tab.texts(css("figure")) == ["Under the cloth 1 2 3", "Your guess 3 2 1"]
  expect tab.is_visible("Dairy Lane 1 of 3 stars")
}

test "a saved crate keeps its stamp, so the link that it came by is still its own" {
  tab = open_tab("/")
  stamped = save_of_a_packed_crate.replace(`"seed":19720`, `"seed":19720,"stamp":0`)
  set_save(tab, stamped)
  tab.visit("/?crate=dairy-packed-bbbbbbgsbm")
  expect tab.count(css("dialog")) == 0 and tab.is_checked("Bottle 1, level 3")
}

// This is as the first version with stamps saved it, on moor-packed-jddvhvkktb by ear.
const save_with_a_stamp = [
  `{"game":{"road":"moor","seed":316343,"is_packed_by_hand":true,"stamp":421700,`,
  `"bottles":[{"id":0},{"id":1},{"id":2},{"id":3},{"id":4}],`,
  `"heard":[{"speed":150,"spacing":"close"}],"was_helped":false,"is_lifted":false,`,
  `"is_by_ear":true,`,
  `"written":[[{"bottles":2},1],[{"bottles":3},2],[{"clinks":{"speed":150,"spacing":"close"}},1]]},`,
  `"waiting":[{"road":"dairy","seed":359800,"is_packed_by_hand":false,`,
  `"bottles":[{"id":0},{"id":1},{"id":2}],"heard":[],"was_helped":false,"is_lifted":false,`,
  `"is_by_ear":false,"written":[]}],"best":{},"good_ears":[]}`,
].join("")

test "a saved game by ear on a friend's crate opens with its counts, its link and its bottles" {
  tab = open_page("/", stored: [("bottles-over-the-cattle-grid/progress", save_with_a_stamp)])
  expect tab.is_checked("By ear") and written_row(tab, 1) == "1 2 1"
  expect tally(tab) == "1 crossing, par 5 · 36 arrangements fit"
  expect link_from(tab) == "/?crate=moor-packed-jddvhvkktb&by=ear"
  lift_with(tab, [2, 4, 1, 3, 3])
  expect uncovered(tab) == "2 4 1 3 3" and tab.is_visible("3 of 3 counts right")
}

test "the same moves still write that save, letter for letter" {
  seed = ("bottles-over-the-cattle-grid/first_seed", "359800")
  tab = open_page("/?crate=moor-packed-jddvhvkktb&by=ear", stored: [seed])
  drive(tab, 150, "Close")
  write_row(tab, 1, "1 2 1")
  expect save_in(tab) == save_with_a_stamp
}

// This is as the last version that saved under "progress" left it.
const old_save = [
  `{"game":{"road":"orchard","seed":25282,"is_packed_by_hand":true,`,
  `"bottles":[{"id":0},{"id":1},{"id":2},{"id":3}],"heard":[{"speed":90,"spacing":"close"}],`,
  `"was_helped":false,"is_lifted":false,"is_by_ear":false,"written":[]},`,
  `"waiting":[{"road":"dairy","seed":0,"is_packed_by_hand":false,`,
  `"bottles":[{"id":0,"level":2},{"id":1,"level":3},{"id":2,"level":1}],`,
  `"heard":[{"speed":90,"spacing":"close"}],"was_helped":false,"is_lifted":true,"is_by_ear":true,`,
  `"written":[[{"bottles":1},1],[{"bottles":2},1],[{"clinks":{"speed":90,"spacing":"close"}},0]]}],`,
  `"best":{"dairy":3},"good_ears":["dairy"]}`,
].join("")

test "an old save that's only been looked at outlasts another page's" {
  tab = open_page("/", stored: [("progress", old_save), ("first_seed", "359800")])
  for _ in 0..2 {
    expect tab.is_visible("Dairy Lane 3 of 3 stars Good Ear")
    expect tally(tab) == "1 crossing, par 4 · 7 arrangements fit"
    tab.store(:local, "progress", `{"lesson":13}`)
    tab.reload()
  }

  lift_with(tab, [4, 1, 1, 3])
  expect uncovered(tab) == "4 1 1 3"
  go_to(tab, "Dairy Lane")
  expect stars_won(tab) == every_star and tab.texts(css("#counts-right")) == ["3 of 3 counts right"]
}

test "an old save is left as it was, and never comes back over newer moves in any tab" {
  (tab, other) = (open_page("/", stored: [("progress", old_save)]), open_tab("/"))
  tab.click("Bottle 1, level 4")
  other.click("Bottle 2, level 1")
  third = open_tab("/")
  expect third.texts(css(".mark:has(:checked)")) == ["4", "1"]
  expect tab.stored(:local, "progress") == old_save
}

test "an old save opens even if there's no room to copy it" {
  tab = open_blank_tab()
  tab.store(:local, "progress", old_save)
  tab.set_storage_full(true)
  tab.visit("/")
  expect tab.is_visible("Dairy Lane 3 of 3 stars Good Ear")
}

test "an earlier version's first crate and Mute are kept, though no move was saved" {
  (earlier, later) = each(("true", "false"), ("false", "true"))
  tab = open_page("/", stored: [("first_seed", "4217"), ("muted", earlier)])
  for _ in 0..2 {
    expect "{is_muted(tab)}" == earlier
    expect link_from(tab) == "/?crate=dairy-4217"
    tab.store(:local, "muted", later)
    tab.store(:local, "first_seed", "7")
    tab.reload()
  }
}

test "another page's progress and mine are both kept" {
  tab = open_page("/?crate=dairy-0", stored: [("progress", `{"lesson":12}`)])
  lift_with(tab, [2, 3, 1])
  expect stars_won(tab) == ["Right"] and tab.stored(:local, "progress") == `{"lesson":12}`
  tab.store(:local, "progress", `{"lesson":13}`)
  tab.store(:local, "muted", "true")
  tab.reload()
  expect stars_won(tab) == ["Right"]
    and tab.is_visible("Dairy Lane 1 of 3 stars")
    and not is_muted(tab)
  expect tab.stored(:local, "progress") == `{"lesson":13}` and tab.stored(:local, "muted") == "true"
}

test "a new player isn't muted by another page's setting" {
  tab = open_page("/", stored: [("muted", "true"), ("progress", `{"lesson":12}`)])
  expect not is_muted(tab)
  tab.reload()
  expect not is_muted(tab)
}

const everyday_keys = ["progress", "muted", "first_seed", "progress.unread", "settings", "game"]
const other_texts = [`{"lesson":12}`, "true", "false", "7", "not JSON", ""]

test "whatever other pages save, and whenever, neither they nor the game lose anything" {
  set_time_limit(120s)
  seed = each(0..3)
  var rng = random.new(seed), theirs = Map<Text, Text>()
  if seed > 0 {
    for key in ["progress", "muted"] { theirs[key] = other_texts[seed - 1] }
  }

  tab = open_page("/", stored: theirs.map((key, text) => (key[..], text[..])))
  for move in ["Mute", "Drive over the grid", "Bottle 1, level 2", "Mute", "Bottle 2, level 3"] {
    tab.reload()
    before = tab.screen()
    for key in everyday_keys {
      text = other_texts[rng.below(other_texts.size)]
      theirs[key] = text
      tab.store(:local, key, text)
    }

    expect tab.screen() == before
    tab.reload()
    expect tab.screen() == before
    tab.click(move)
    expect theirs.all((key, text) => tab.stored(:local, key) == text)
  }

  // So no name is at risk, whether or not it's been tried here.
  for key in tab.stored_keys(:local) {
    expect theirs.has(key) or key.starts_with("bottles-over-the-cattle-grid/")
  }
}

test "the page starts afresh if what's saved is damaged" {
  tab = open_tab("/")
  set_save(tab, `{"game": {"road": "night", "seed": 1, "bottles": []}}`)
  tab.reload()
  expect selected_road(tab) == "Dairy Lane"
}

test "opening the page leaves alone a save that it can't read" {
  tab = open_page("/", stored: [(progress_key, "from a later version")])
  expect selected_road(tab) == "Dairy Lane"
  expect save_in(tab) == "from a later version"
}

test "the page can be played when nothing can be saved" {
  tab = open_tab("/")
  tab.set_storage_full(true)
  go_to(tab, "Night Run")
  expect selected_road(tab) == "Night Run"
}

test "a whole game can be played when nothing can be saved" {
  tab = open_with(:dairy, [2, 1, 3])
  tab.set_storage_full(true)
  set_off(tab, 90, "Close")
  set_off(tab, 150, "Close")
  lift_with(tab, [2, 1, 3])
  expect stars_won(tab) == every_star
}
