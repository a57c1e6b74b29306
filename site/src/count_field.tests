import random
import test_tabs { BrowserTab, css, open_blank_tab, open_tab, wait }
import ./helpers {
  drive, every_star, fill_in, go_to, lift_with, open_by_ear, open_page, rows, set_off, stars_won,
  tally, write_row, written_row,
}

with test_tabs

const level_1 = "Level 1 bottles, crossing 1"

// This crate is 2 3 1, and the crossing sounds a 1, a 2 and no clink.
fn open_crossed() -> BrowserTab {
  tab = open_by_ear("dairy-0")
  drive(tab, 90, "Close")
  tab
}

fn marks(tab: BrowserTab) -> List<Text> { tab.texts(css(".fit, #advice")) }

test "counts start blank, and each one narrows down the arrangements" {
  tab = open_crossed()
  expect written_row(tab, 1) == "? ? ?" and tally(tab) == "1 crossing, par 3 · 18 arrangements fit"
  for (numbers, left) in [
    ("1 ? ?", "7 arrangements fit"),
    ("1 1 ?", "3 arrangements fit"),
    ("1 1 0", "only one arrangement fits"),
    ("1 1 1", "2 arrangements fit"),
    ("2 2 0", "no arrangement fits your counts. Try listening again."),
    ("? ? ?", "18 arrangements fit"),
  ] {
    write_row(tab, 1, numbers)
    expect tally(tab) == "1 crossing, par 3 · {left}"
  }
}

test "a level's count goes up to the number of slots, and the clinks' to one fewer" {
  tab = open_crossed()
  expect tab.texts(css("[aria-label='{level_1}'] option")) == ["?", "0", "1", "2", "3"]
  expect tab.texts(css("[aria-label^=Clinks] option")) == ["?", "0", "1", "2"]
}

test "a blank rules nothing out, but its row never fits" {
  tab = open_crossed()
  fill_in(tab, [1, 3, 2])
  for (numbers, fit, advice) in [
    ("1 1 0", "fits", "It fits every count so far."),
    ("1 ? 0", "can't tell", "Nothing rules it out, but 1 count is blank."),
    ("? ? 1", "0 clinks", "It doesn't fit crossing 1."),
    ("? 2 1", "bottles", "It doesn't fit crossing 1."),
    ("? ? ?", "can't tell", "Nothing rules it out, but 3 counts are blank."),
  ] {
    write_row(tab, 1, numbers)
    expect marks(tab) == [fit, advice]
  }

  lift_with(tab, [3, 3, 3])
  expect tab.is_visible("Not this time")
}

test "a wrong guess that fits a wrong count gets no warning, and loses" {
  tab = open_crossed()
  write_row(tab, 1, "1 1 1")
  fill_in(tab, [1, 2, 3])
  expect marks(tab)[0] == "fits"
  tab.click("Lift the cloth")
  expect tab.is_visible("Not this time")
}

test "a right guess that a wrong count rules out gets the warning, and then all three stars" {
  tab = open_crossed()
  write_row(tab, 1, "1 1 1")
  fill_in(tab, [2, 3, 1])
  expect marks(tab)[0] == "0 clinks"
  tab.click("Lift the cloth")
  expect tab.is_visible("You get one guess. It doesn't fit crossing 1.")
  tab.click("Lift it")
  expect stars_won(tab) == every_star and tab.count(css(".count-field")) == 0
}

test "rows share their levels' counts, which outlast a reload and a visit to another road" {
  set_time_limit(120s)
  tab = open_by_ear("night-3")
  drive(tab, 240, "Wide")
  write_row(tab, 1, "0 1 2 2")
  expect tally(tab) == "1 crossing, par 7 · 48 arrangements fit"
  drive(tab, 420, "Wide")
  expect written_row(tab, 2) == "1 2 ? ? ?"
  write_row(tab, 2, "1 2 1 2 5")
  tab.reload()
  go_to(tab, "Moor Road")
  go_to(tab, "Night Run")
  expect written_row(tab, 1) == "0 1 2 2" and written_row(tab, 2) == "1 2 1 2 5"
  expect tally(tab) == "2 crossings, par 7 · 18 arrangements fit"
  write_row(tab, 2, "? 3")
  expect written_row(tab, 1) == "0 ? 3 2"
}

test "a count can be typed while the truck runs, and keeps the focus when it stops" {
  tab = open_by_ear("dairy-0")
  set_off(tab, 90, "Close")
  tab.focus(level_1)
  for (key, number) in [
    ("1", "1"), ("2", "2"), ("9", "2"), ("backspace", ""), ("down", "0"), ("down", "1"),
  ] {
    tab.press(key)
    expect tab.value(level_1) == number
  }

  expect tab.count(css(".pen")) == 3 and tally(tab) == "1 crossing, par 3 · 7 arrangements fit"
  wait(6s)
  expect tab.is_focused(level_1) and written_row(tab, 1) == "1 ? ?"
}

test "turning By ear off shows the true counts in place of the player's" {
  tab = open_crossed()
  write_row(tab, 1, "2 2")
  tab.click("By ear")
  tab.click("Turn it off")
  expect rows(tab) == ["1 0.9 m/s, 10 cm ×1 ×1 · 0"]
  expect tally(tab) == "1 crossing, par 3 · only one arrangement fits"
}

test "two tabs write in one ledger" {
  first = open_crossed()
  second = open_tab("/")
  first.type(level_1, "1")
  second.type("Clinks, crossing 1", "0")
  expect written_row(first, 1) == "1 ? 0" and written_row(second, 1) == "1 ? 0"
}

test "with every count right, the page gives an ordinary game's numbers, fits and hints" {
  set_time_limit(120s)
  by_ear = open_by_ear("orchard-0")
  ordinary = open_page("/?crate=orchard-0", browser: "friend")

  // The crate is 2 4 3 3. The first crossing shakes nothing, and the guess fits all but the last.
  for tab in [by_ear, ordinary] { fill_in(tab, [2, 3, 3, 4]) }
  crossings = [(360, "0"), (90, "0 1 0"), (210, "2 1 2"), (150, "1 2 1")]
  for index, (speed, numbers) in crossings {
    set_off(by_ear, speed, "Close")
    drive(ordinary, speed, "Close")
    write_row(by_ear, index + 1, numbers)
    for tab in [by_ear, ordinary] {
      tab.click("Hint")
      if index == 0 { tab.click("Ask") }
    }

    shown = css("#tally, .fit, #speed, #spacing")
    expect by_ear.texts(shown) == ordinary.texts(shown)
  }

  expect by_ear.texts(css(".fit")) == ["2 clinks", "fits", "fits", "fits"]
}

test "nothing that a person does at random breaks a game by ear" {
  set_time_limit(120s)
  tab = open_crossed()
  tab.set_frame_rate(5)
  tab.run_random_steps(80)
}

// Types as a listener does, a third of a second apart.
fn type_along(tab: BrowserTab, keys: Str) {
  for key in keys.split(' ') {
    tab.press(key)
    wait(333ms)
  }
}

test "a count that's clicked takes numbers as they're typed, and Delete" {
  set_time_limit(120s)
  tab = open_by_ear("night-3")
  drive(tab, 420, "Wide")
  tab.click("Clinks, crossing 1")
  type_along(tab, "1 2 3 4 5")
  tab.click(css("h1"))
  expect written_row(tab, 1) == "? ? ? ? 5"
  expect tally(tab) == "1 crossing, par 7 · 2,080 arrangements fit"
  tab.click("Level 3 bottles, crossing 1")
  type_along(tab, "1 2 enter")
  expect written_row(tab, 1) == "? 2 ? ? 5"
  expect tally(tab) == "1 crossing, par 7 · 621 arrangements fit"
  tab.click("Clinks, crossing 1")
  tab.press("delete")
  tab.click(css("h1"))
  expect written_row(tab, 1) == "? 2 ? ? ?"
  expect tally(tab) == "1 crossing, par 7 · 1,944 arrangements fit"
}

test "the right and left arrows step through a count and stop at its ends, open or closed" {
  tab = open_crossed()
  (clinks, is_open) = ("Clinks, crossing 1", each(false, true))
  if is_open { tab.click(clinks) } else { tab.focus(clinks) }
  for (key, numbers) in [("right", "0 1 2 2"), ("left", "1 0 ? ?")] {
    for number in numbers.split(' ') {
      tab.press(key)
      expect written_row(tab, 1) == "? ? {number}"
      expect (tab.count(css("select:open")) == 1) == is_open
    }
  }
}

// What a count that goes up to `most` is after this key, where -1 is a blank.
fn after_key(number: Int, key: Str, most: Int) -> Int {
  match key {
    "delete" | "backspace" | "home" => -1
    "end" => most
    "up" => max(number - 1, -1)
    "down" => min(number + 1, most)
    else => if key.to_int() is some(typed) and typed <= most { typed } else { number }
  }
}

test "however a count is reached and left, it holds what its keys have written" {
  set_time_limit(120s)
  tab = open_crossed()
  keys = "0 1 2 3 4 delete backspace up down home end".split(' ').list()
  fields = [(level_1, 3), ("Level 2 bottles, crossing 1", 3), ("Clinks, crossing 1", 2)]
  (seed, way_in) = each((0, "focus"), (1, "mouse"), (2, "finger"), (3, "space"))
  var rng = random.new(seed), numbers = [-1, -1, -1]
  for way_out in ["mouse", "enter", "tab", "escape"] {
    for index, (field, most) in fields {
      match way_in {
        "focus" => tab.focus(field)
        "mouse" => tab.click(field)
        "finger" => tab.tap(field)
        else => tab.press_in(field, way_in)
      }

      for _ in 0..=rng.below(3) {
        key = keys[rng.below(keys.size)]
        tab.press(key)
        numbers[index] = after_key(numbers[index], key, most)
      }

      if way_out != "mouse" { tab.press(way_out) }
      tab.click(css("h1"))
      expect written_row(tab, 1) == numbers.map(it => if it < 0 { "?" } else { "{it}" }).join(" ")
    }
  }
}

test "any number or the blank can be picked by a mouse or a finger alone" {
  tab = open_blank_tab()
  is_phone = each(false, true)
  if is_phone {
    tab.add_touch_screen()
    tab.resize(320, 568)
  }

  tab.visit("/?crate=dairy-0&by=ear")
  set_off(tab, 90, "Close")
  for number in ["3", "0", "2", "1", "?"] {
    for target in [level_1, css("[aria-label='{level_1}'] option", text: number)] {
      if is_phone { tab.tap(target) } else { tab.click(target) }
    }

    expect written_row(tab, 1) == "{number} ? ?" and tab.count(css("select:open")) == 0
  }
}

test "a click goes straight from one count's open list to the next count" {
  tab = open_by_ear("dairy-0")
  set_off(tab, 90, "Close")
  for field in [level_1, "Level 2 bottles, crossing 1", "Clinks, crossing 1"] {
    tab.click(field)
    tab.press("1")
    wait(2s)
    tab.press("2")
  }

  expect written_row(tab, 1) == "2 2 2"
}
