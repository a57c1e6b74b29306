import json
import test_tabs { css, open_tab }
import ./game { Game }
import ./helpers { fill_in, go_to, open_page, open_with, rows, save_in, set_off, set_save }
import ./progress { Progress }
import ./road { Road }
import ./saves

with test_tabs

const selected_road = `[role=tab][aria-selected=true] .road-name`

test "each road has its own levels, and the chosen road is remembered" {
  tab = open_with(:dairy, [2, 1, 3])
  expect tab.count(css(".hump")) == 3
  go_to(tab, "Night Run")
  tab.reload()
  expect tab.texts(css(selected_road)) == ["Night Run"]
  expect tab.count(css(".hump")) == 5
}

test "every road keeps its own game while the others are played" {
  tab = open_tab("/")
  var ledgers = List<List<Text>>()
  for index, road in Road.all {
    go_to(tab, road.title)
    set_off(tab, 60 + 30 * index, "Medium")
    fill_in(tab, [road.levels])
    tab.reload()
    expect rows(tab).size == 1
    ledgers.push(rows(tab))
  }

  for road in [Road.moor, :dairy, :night, :orchard, :ridge, :dairy] {
    go_to(tab, road.title)
    expect rows(tab) == ledgers[Int(road)] and tab.is_checked("Bottle 1, level {road.levels}")
  }
}

test "every road's tab has room for Good Ear on a small phone" {
  tab = open_tab("/")
  progress = Progress { game: Game(:dairy, :by_page(0)), good_ears: Road.all }
  set_save(tab, json.encode(progress))
  tab.resize(320, 740)
  expect tab.count(css(".good-ear")) == 5 and not tab.overflows_horizontally(css("html, .roads"))
}

test "a speed that's too high for the next road comes down to its limit" {
  tab = open_tab("/")
  go_to(tab, "Night Run")
  tab.type("Speed", "480")
  go_to(tab, "Dairy Lane")
  expect tab.texts(css("#speed")) == ["3.0 m/s"] and tab.value("Speed") == "300"
  go_to(tab, "Night Run")
  expect tab.texts(css("#speed")) == ["4.8 m/s"] and tab.value("Speed") == "480"
}

// This is written out, so that it stays as the first version of the page saved it.
const first_version_save = [
  `{"game":{"road":"night","seed":3,"bottles":[{"id":1,"level":5},{"id":0,"level":3},`,
  `{"id":2,"level":2},{"id":3,"level":3},{"id":4,"level":4},{"id":5,"level":5}],`,
  `"heard":[{"speed":420,"spacing":"wide"}],"was_helped":false,"is_lifted":false},`,
  `"waiting":[{"road":"dairy","seed":0,"bottles":[{"id":0},{"id":1},{"id":2}],`,
  `"heard":[{"speed":150,"spacing":"close"}],"was_helped":true,"is_lifted":false}],`,
  `"best":{"moor":2}}`,
].join("")

test "what the first version saved still means the same crates, traces and stars" {
  tab = open_tab("/")
  tab.store(:local, "progress", first_version_save)
  tab.reload()
  expect rows(tab) == ["1 4.2 m/s, 20 cm · ×1 ×2 ×1 ×2 5 fits"]
  expect tab.is_visible("Moor Road 2 of 3 stars") and not tab.is_checked("By ear")
  tab.click("Lift the cloth")
  expect tab.texts(css("figure")) == ["Under the cloth 5 4 3 2 3 5", "Your guess 5 3 2 3 4 5"]
  go_to(tab, "Dairy Lane")
  expect rows(tab) == ["1 1.5 m/s, 10 cm · ×1 ×1 1"]
}

// This is written out too, as it was when crates were first packed by hand.
const save_of_a_packed_crate = [
  `{"game":{"road":"dairy","seed":19720,"is_packed_by_hand":true,`,
  `"bottles":[{"id":0,"level":3},{"id":1,"level":2},{"id":2,"level":1}]}}`,
].join("")

test "a saved crate that was packed by hand still has its bottles, and wins its own stars" {
  tab = open_tab("/")
  tab.store(:local, "progress", save_of_a_packed_crate)
  tab.reload()
  tab.click("Lift the cloth")
  expect tab.texts(css("figure")) == ["Under the cloth 1 2 3", "Your guess 3 2 1"]
  expect tab.is_visible("Dairy Lane 1 of 3 stars")
}

test "a saved crate keeps its stamp, so the link that it came by is still its own" {
  tab = open_tab("/")
  stamped = save_of_a_packed_crate.replace(`"seed":19720`, `"seed":19720,"stamp":0`)
  set_save(tab, stamped)
  tab.visit("/?crate=dairy-packed-bbbbbbgsbm")
  expect tab.count(css("dialog")) == 0 and tab.is_checked("Bottle 1, level 3")
}

test "the page starts afresh if what's saved is damaged" {
  tab = open_tab("/")
  set_save(tab, `{"game": {"road": "night", "seed": 1, "bottles": []}}`)
  tab.reload()
  expect tab.texts(css(selected_road)) == ["Dairy Lane"]
}

test "opening the page leaves alone a save that it can't read" {
  tab = open_page("/", stored: [(saves.progress_key, "from a later version")])
  expect tab.texts(css(selected_road)) == ["Dairy Lane"]
  expect save_in(tab) == "from a later version"
}

test "the page can be played when nothing can be saved" {
  tab = open_tab("/")
  tab.set_storage_full(true)
  go_to(tab, "Night Run")
  expect tab.texts(css(selected_road)) == ["Night Run"]
}

test "nothing that a person does at random breaks the page" {
  set_time_limit(120s)
  tab = open_tab("/")
  tab.set_frame_rate(5)
  tab.run_random_steps(120)
}
