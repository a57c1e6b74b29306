// A bottle that's held. Moves that are finished are tested in guess.tests.
import random
import test_tabs { BrowserTab, css, wait }
import ./helpers {
  drive, every_star, fill_in, lift_with, link_from, open_page, saved_game, stars_won, uncovered,
}
import ./link
import ./packing { crate_of }

with test_tabs

// The guess from left to right. A bottle that's held is drawn away from its place in the markup.
fn shown_guess(tab: BrowserTab) -> Text {
  wait(1s)
  marks = css(".mark:has(:checked)")
  (levels, boxes) = (tab.texts(marks), tab.bounding_boxes(marks))
  List
    .filled_by(levels.size, at => at)
    .sorted_by(at => boxes[at].x.to_int_clamped(0, 9999))
    .map(at => levels[at])
    .join(" ")
}

// Fills in 1 2 3, and takes the first bottle to the far end without putting it down.
fn hold_last(tab: BrowserTab) {
  fill_in(tab, [1, 2, 3])
  tab.click("Move Bottle 1")
  tab.press("right")
  tab.press("right")
  expect shown_guess(tab) == "2 3 1"
}

test "Lift the cloth judges a bottle that's still held where it's shown" {
  tab = open_page("/?crate=dairy-0")
  drive(tab, 90, "Close")
  hold_last(tab)
  tab.click("Lift the cloth")
  expect tab.count(css("dialog")) == 0
  expect tab.texts(css("figure")) == ["Under the cloth 2 3 1", "Your guess 2 3 1"]
  expect stars_won(tab) == every_star
}

test "a held bottle is packed, test-driven and kept where it's shown, unless Escape puts it back" {
  set_time_limit(120s)
  tab = open_page("/?crate=dairy-0")
  hold_last(tab)
  (escapes, guess) = each((false, "2 3 1"), (true, "1 2 3"))
  if escapes { tab.press("escape") }
  if each("Pack for a friend", "Test-drive my guess") == "Pack for a friend" {
    friend = open_page(link_from(tab, button: "Pack for a friend"), browser: "friend")
    lift_with(friend, [1, 1, 1])
    expect uncovered(friend) == guess
  } else {
    tab.click("Test-drive my guess")
    expect uncovered(tab) == guess
  }

  expect shown_guess(tab) == guess
  tab.reload()
  expect shown_guess(tab) == guess
}

test "a held bottle that's used is said to be dropped, and any other click still sends it back" {
  tab = open_page("/?crate=dairy-0")
  hold_last(tab)
  (button, guess, news) =
    each(("Test-drive my guess", "2 3 1", "Dropped"), ("Drive over the grid", "1 2 3", "Canceled"))
  tab.click(button)
  expect shown_guess(tab) == guess and tab.has_text(css(".guess"), news)
}

test "Tab sends a held bottle back, and the guess is saved as it was" {
  tab = open_page("/?crate=dairy-0")
  hold_last(tab)
  tab.press("tab")
  expect shown_guess(tab) == "1 2 3"
  tab.reload()
  expect shown_guess(tab) == "1 2 3"
}

// Picks up, moves, drops and puts back bottles at random, and ends with one still held.
fn shuffle_bottles(tab: BrowserTab, seed: Int) {
  var rng = random.new(seed)
  for is_last in [false, true] {
    grip = css(".shelf li:nth-child({1 + rng.below(4)}) button")
    match rng.below(3) {
      0 => tab.click(grip)
      1 => tab.tap(grip)
      else => tab.press_in(grip, "space")
    }

    for _ in 0..=rng.below(3) { tab.press(["left", "right", "home", "end"][rng.below(4)]) }
    if not is_last { tab.press(["space", "enter", "escape", "tab"][rng.below(4)]) }
  }
}

// Presses a button that acts on the guess, and gives the guess that it acted on.
fn guess_used_by(tab: BrowserTab, button: Str, way: Str) -> Text {
  match way {
    "mouse" => tab.click(button)
    "finger" => tab.tap(button)
    else => tab.press_in(button, way)
  }

  match button {
    "Test-drive my guess" => uncovered(tab)
    "Lift the cloth" => tab.texts(css("figure:last-child .bottles")).join("")
    else => {
      (_, code) = (tab.copied() else "").cut('=')
      (road, packing) = link.read_code(code else "") else panic("no link was copied")
      crate_of(road, packing).map(level => "{level}").join(" ")
    }
  }
}

test "whatever's been done to the bottles, the guess that's used and kept is the one on screen" {
  set_time_limit(120s)
  (row, button) = each((0, "Lift the cloth"), (1, "Pack for a friend"), (2, "Test-drive my guess"))
  tab = open_page("/?crate=orchard-0")
  for round, way in ["mouse", "finger", "enter", "space", "mouse", "finger"] {
    if tab.is_visible("Another crate") { tab.click("Another crate") }
    fill_in(tab, [1, 2, 3, 4])
    shuffle_bottles(tab, seed: row * 10 + round)
    shown = shown_guess(tab)
    expect guess_used_by(tab, button, way) == shown
    kept = saved_game(tab)?.guess() else []
    expect kept.map(level => "{level}").join(" ") == shown
  }
}
