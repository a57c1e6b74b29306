import test_tabs { css, open_tab }
import ./helpers { go_to, open_with }

with test_tabs

const selected_road = `[role=tab][aria-selected=true] .road-name`

test "each road has its own levels, and the chosen road is remembered" {
  tab = open_with(:dairy, [2, 1, 3])
  expect tab.count(css(".hump")) == 3
  go_to(tab, "Night Run")
  tab.reload()
  expect tab.texts(css(selected_road)) == ["Night Run"]
  expect tab.count(css(".hump")) == 5
}

test "a speed that's too high for the next road comes down to its limit" {
  tab = open_tab("/")
  go_to(tab, "Night Run")
  tab.type("Speed", "480")
  go_to(tab, "Dairy Lane")
  expect tab.texts(css("#speed")) == ["3.0 m/s"] and tab.value("Speed") == "300"
  go_to(tab, "Night Run")
  expect tab.texts(css("#speed")) == ["4.8 m/s"] and tab.value("Speed") == "480"
}

test "the page starts afresh if what's saved is damaged" {
  tab = open_tab("/")
  tab.store(:local, "progress", `{"game": {"road": "night", "seed": 1, "bottles": []}}`)
  tab.reload()
  expect tab.texts(css(selected_road)) == ["Dairy Lane"]
}

test "the page can be played when nothing can be saved" {
  tab = open_tab("/")
  tab.set_storage_full(true)
  go_to(tab, "Night Run")
  expect tab.texts(css(selected_road)) == ["Night Run"]
}

test "nothing that a person does at random breaks the page" {
  set_time_limit(120s)
  tab = open_tab("/")
  tab.set_frame_rate(5)
  tab.run_random_steps(120)
}
