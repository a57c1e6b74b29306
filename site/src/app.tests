import json
import test_tabs { css, open_tab }
import ./game { Game }
import ./helpers { fill_in, go_to, open_with, rows, selected_road, set_off, set_save }
import ./progress { Progress }
import ./road { Road }

with test_tabs

test "each road has its own levels, and the chosen road is remembered" {
  tab = open_with(:dairy, [2, 1, 3])
  expect tab.count(css(".hump")) == 3
  go_to(tab, "Night Run")
  tab.reload()
  expect selected_road(tab) == "Night Run"
  expect tab.count(css(".hump")) == 5
}

test "every road keeps its own game while the others are played" {
  tab = open_tab("/")
  var ledgers = List<List<Text>>()
  for index, road in Road.all {
    go_to(tab, road.title)
    set_off(tab, 60 + 30 * index, "Medium")
    fill_in(tab, [road.levels])
    tab.reload()
    expect rows(tab).size == 1
    ledgers.push(rows(tab))
  }

  for road in [Road.moor, :dairy, :night, :orchard, :ridge, :dairy] {
    go_to(tab, road.title)
    expect rows(tab) == ledgers[Int(road)] and tab.is_checked("Bottle 1, level {road.levels}")
  }
}

test "every road's tab has room for Good Ear on a small phone" {
  tab = open_tab("/")
  progress = Progress { game: Game(:dairy, :by_page(0)), good_ears: Road.all }
  set_save(tab, json.encode(progress))
  tab.resize(320, 740)
  expect tab.count(css(".good-ear")) == 5 and not tab.overflows_horizontally(css("html, .roads"))
}

test "a speed that's too high for the next road comes down to its limit" {
  tab = open_tab("/")
  go_to(tab, "Night Run")
  tab.type("Speed", "480")
  go_to(tab, "Dairy Lane")
  expect tab.texts(css("#speed")) == ["3.0 m/s"] and tab.value("Speed") == "300"
  go_to(tab, "Night Run")
  expect tab.texts(css("#speed")) == ["4.8 m/s"] and tab.value("Speed") == "480"
}

test "nothing that a person does at random breaks the page" {
  set_time_limit(120s)
  tab = open_tab("/")
  tab.set_frame_rate(5)
  tab.run_random_steps(120)
}
