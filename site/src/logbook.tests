import test_tabs { css, open_tab, wait }
import ./helpers { drive, fill_in, go_to, lanes, open_by_ear, open_with, rows, set_off, tally }

with test_tabs

test "each crossing leaves a trace, and narrows down the arrangements" {
  tab = open_with(:dairy, [2, 1, 3])
  expect tally(tab) == "0 crossings, par 3 · 18 arrangements fit"
  drive(tab, 90, "Close")
  expect tally(tab) == "1 crossing, par 3 · 2 arrangements fit"
  expect lanes(tab, "Crossing 1") == ["Level 1 1 bottle", "Level 2 1 bottle", "Clinks 1 pair"]
  drive(tab, 240, "Medium")
  expect tally(tab) == "2 crossings, par 3 · only one arrangement fits"
  expect rows(tab) == ["2 2.4 m/s, 15 cm · ×1 ×1 0", "1 0.9 m/s, 10 cm ×1 ×1 · 1"]
  expect lanes(tab, "Crossing 2") == ["Level 2 1 bottle", "Level 3 1 bottle", "Clinks none"]
}

test "a lane has a spike for each bottle or clink, at the time that it sounds" {
  tab = open_with(:dairy, [3, 3, 1])
  drive(tab, 150, "Close")
  expect lanes(tab, "Crossing 1") == ["Level 2 none", "Level 3 2 bottles", "Clinks 1 pair"]
  expect tab.attribute(css(".lanes .level-2 path"), "d") == "M 0 0 H 200"
  expect (tab.attribute(css(".lanes .level-3 path"), "d") else "").bytes.count(it => it == 'z') == 2

  // The clink comes on the fourth of seven beats.
  expect tab.attribute(css(".clinks path"), "d")
    == "M 0 0 H 200 M 114.3 -11 l 2.5 11 l -2.5 11 l -1 -11 z"
}

test "nothing is told before it's heard" {
  tab = open_with(:dairy, [2, 1, 3])
  set_off(tab, 90, "Close")
  wait(1100ms)
  expect lanes(tab, "Crossing 1") == ["Level 1 1 bottle", "Level 2 …", "Clinks …"]
  expect rows(tab) == ["1 0.9 m/s, 10 cm … … · …"]
  expect tally(tab) == "1 crossing, par 3 · 18 arrangements fit"
}

test "a double click makes one crossing, and doesn't tell its result early" {
  tab = open_with(:dairy, [2, 1, 3])
  tab.double_click("Drive over the grid")
  expect rows(tab) == ["1 0.9 m/s, 10 cm … … · …"]
}

test "a replay draws the trace again, and costs nothing" {
  tab = open_with(:dairy, [2, 1, 3])
  drive(tab, 90, "Close")
  drive(tab, 90, "Close")
  tab.click("Replay crossing 1")
  expect lanes(tab, "Crossing 1") == ["Level 1 …", "Level 2 …", "Clinks …"]
  expect tally(tab) == "1 crossing, par 3 · 2 arrangements fit"
}

test "a crossing that's cut short still leaves its whole trace" {
  tab = open_with(:dairy, [2, 1, 3])
  set_off(tab, 90, "Close")
  match each("another crossing", "a reload", "another road") {
    "another crossing" => set_off(tab, 180, "Close")
    "a reload" => tab.reload()
    else => {
      go_to(tab, "Moor Road")
      expect tally(tab) == "0 crossings, par 5 · 544 arrangements fit"
      go_to(tab, "Dairy Lane")
    }
  }

  expect rows(tab).last() == "1 0.9 m/s, 10 cm ×1 ×1 · 1"
  tab.click("Replay crossing 1")
  wait(4s)
  expect lanes(tab, "Crossing 1") == ["Level 1 1 bottle", "Level 2 1 bottle", "Clinks 1 pair"]
}

test "two tabs that drive at once share one logbook" {
  first = open_with(:dairy, [2, 1, 3])
  second = open_tab("/")
  set_off(first, 90, "Close")
  drive(second, 150, "Close")
  expect tally(first) == "2 crossings, par 3 · only one arrangement fits"
  expect tally(second) == tally(first)
}

test "by ear, a crossing has only its lanes and pen, but a test drive is drawn in full" {
  tab = open_by_ear("dairy-1")
  set_off(tab, 90, "Close")
  wait(1400ms)
  expect lanes(tab, "Crossing 1") == ["Level 1", "Level 2", "Clinks"]
  expect tab.count(css(".pen")) == 3 and tab.count(css(".note")) == 0
  expect tab.count(css(".lanes path[d='M 0 0 H 200']")) == 3
  fill_in(tab, [1, 1, 3])
  tab.click("Test-drive my guess")
  wait(1400ms)
  expect tab.texts(css(".note text")) == ["1", "1"]
  wait(3s)
  expect lanes(tab, "Test drive of 1 1 3") == ["Level 1 2 bottles", "Level 2 none", "Clinks 1 pair"]
  if each(true, false) {
    tab.click("Lift the cloth")
  } else {
    tab.click("By ear")
    tab.click("Turn it off")
  }

  expect lanes(tab, "Crossing 1") == ["Level 1 none", "Level 2 2 bottles", "Clinks 1 pair"]
}

test "a run by ear isn't drawn as it's cut short by a road whose game is ordinary" {
  tab = open_tab("/")
  go_to(tab, "Night Run")
  tab.click("By ear")
  set_off(tab, 300, "Wide")
  wait(1s)
  always(() => tab.count(css(".note, .lanes .count")) == 0, () => go_to(tab, "Dairy Lane"))
  expect not tab.is_checked("By ear")
}
