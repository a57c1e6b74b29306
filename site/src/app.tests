import json
import test_tabs { css, open_tab, wait }
import ./game { Game }
import ./helpers {
  drive, every_star, fill_in, go_to, lanes, open_page, open_with, rows, selected_road, set_off,
  set_save, stars_won, tally, uncovered,
}
import ./progress { Progress }
import ./road { Road }

with test_tabs

test "the game in README.md runs as shown" {
  tab = open_page("/?crate=dairy-3")
  expect tally(tab) == "0 crossings, par 3 · 18 arrangements fit"
  expect tab.texts(css("#forecast, #speed, #spacing"))
    == ["9 bumps a second shakes levels 1 and 2", "0.9 m/s", "10 cm"]
  tab.click("Drive over the grid")
  wait(6s)
  expect lanes(tab, "Crossing 1") == ["Level 1 1 bottle", "Level 2 1 bottle", "Clinks 1 pair"]
  expect tally(tab) == "1 crossing, par 3 · 2 arrangements fit"
  drive(tab, 150, "Close")
  expect lanes(tab, "Crossing 2") == ["Level 2 1 bottle", "Level 3 1 bottle", "Clinks 1 pair"]
  expect tally(tab) == "2 crossings, par 3 · only one arrangement fits"
  fill_in(tab, [1, 2, 3])
  expect tab.is_visible("It fits every trace so far.")
  tab.click("Lift the cloth")
  expect uncovered(tab) == "3 2 1" and tab.is_visible("That's the crate!")
  expect stars_won(tab) == every_star
}

test "each road has its own levels, and the chosen road is remembered" {
  tab = open_with(:dairy, [2, 1, 3])
  expect tab.count(css(".hump")) == 3
  go_to(tab, "Night Run")
  tab.reload()
  expect selected_road(tab) == "Night Run"
  expect tab.count(css(".hump")) == 5
}

test "every road keeps its own game while the others are played" {
  tab = open_tab("/")
  var ledgers = List<List<Text>>()
  for index, road in Road.all {
    go_to(tab, road.title)
    set_off(tab, 60 + 30 * index, "Medium")
    fill_in(tab, [road.levels])
    tab.reload()
    expect rows(tab).size == 1
    ledgers.push(rows(tab))
  }

  for road in [Road.moor, :dairy, :night, :orchard, :ridge, :dairy] {
    go_to(tab, road.title)
    expect rows(tab) == ledgers[Int(road)] and tab.is_checked("Bottle 1, level {road.levels}")
  }
}

test "every road's tab has room for Good Ear on a small phone" {
  tab = open_tab("/")
  progress = Progress { game: Game(:dairy, :by_page(0)), good_ears: Road.all }
  set_save(tab, json.encode(progress))
  tab.resize(320, 740)
  expect tab.count(css(".good-ear")) == 5 and not tab.overflows_horizontally(css("html, .roads"))
}

test "a speed that's too high for the next road comes down to its limit" {
  tab = open_tab("/")
  go_to(tab, "Night Run")
  tab.type("Speed", "480")
  go_to(tab, "Dairy Lane")
  expect tab.texts(css("#speed")) == ["3.0 m/s"] and tab.value("Speed") == "300"
  go_to(tab, "Night Run")
  expect tab.texts(css("#speed")) == ["4.8 m/s"] and tab.value("Speed") == "480"
}

test "nothing that a person does at random breaks the page" {
  set_time_limit(120s)
  tab = open_tab("/")
  tab.set_frame_rate(5)
  tab.run_random_steps(120)
}
