import test_tabs { BrowserTab, css, open_tab, wait }
import ./helpers {
  drive, every_star, fill_in, go_to, lanes, lift_with, link_from, open_by_ear, open_page, open_with,
  rows, save_in, set_off, set_save, stars_won, tally, uncovered, write_row, written_row,
}
import ./road { Road }
import ./shaking { Level }

with test_tabs

test "a link gives a friend the same crate, and a reload doesn't bring it back" {
  tab = open_with(:orchard, [2, 4, 1, 3])
  friend = open_tab(link_from(tab), browser: "friend")
  lift_with(friend, [2, 4, 1, 3])
  expect friend.is_visible("That's the crate!")
  friend.click("Another crate")
  saved = save_in(friend)
  friend.reload()
  expect save_in(friend) == saved
}

test "a first crate that's been shared is still there after a reload" {
  tab = open_tab("/")
  shared = link_from(tab)
  tab.reload()
  expect link_from(tab) == shared
}

test "whatever was saved before, the crate in a copied link stays the player's own" {
  set_time_limit(120s)
  (tab, other) = (open_tab("/"), open_tab("/"))
  match each("nothing", "a game", "something damaged", "a game that's since been erased") {
    "nothing" => {}
    "a game" => fill_in(tab, [1])
    "something damaged" => {
      set_save(tab, "damaged")
      other.reload()
    }
    else => {
      fill_in(tab, [1])
      set_save(tab, none)
      other.reload()
    }
  }

  shared = link_from(tab)
  match each("a reload", "a move in another tab") {
    "a reload" => tab.reload()
    else => other.click("Bottle 2, level 2")
  }

  expect link_from(tab) == shared and link_from(other) == shared
}

fn packed_link(code: Str, guess: [Level]) -> Text {
  tab = open_page("/?crate={code}")
  fill_in(tab, guess)
  link_from(tab, button: "Pack for a friend")
}

const packed_notice =
  "Link copied. A friend who opens it gets the crate that you packed, with the cloth on."

// The notices that are showing, without their close buttons.
fn toasts_in(tab: BrowserTab) -> Text { tab.texts(css(".toast")).join(" ").replace(" ×", "") }

test "a friend finds my guess under their cloth, and can win every star" {
  link = packed_link("dairy-0", [1, 2, 3])
  friend = open_page(link, browser: "friend")
  expect uncovered(friend) == "" and friend.count(css(".mark :checked")) == 0
  expect tally(friend) == "0 crossings, par 3 · 18 arrangements fit"
  expect not friend.is_checked("By ear")
  drive(friend, 90, "Close")
  expect lanes(friend, "Crossing 1") == ["Level 1 1 bottle", "Level 2 1 bottle", "Clinks 1 pair"]
  expect tally(friend) == "1 crossing, par 3 · 2 arrangements fit"
  drive(friend, 150, "Close")
  expect tally(friend) == "2 crossings, par 3 · only one arrangement fits"
  lift_with(friend, [3, 2, 1])
  expect stars_won(friend) == every_star and uncovered(friend) == "1 2 3"
  expect friend.is_visible("Dairy Lane 3 of 3 stars")
  friend.click("Another crate")
  expect not link_from(friend).contains("packed")
}

test "packing for a friend leaves my own game as it was" {
  tab = open_page("/?crate=dairy-0")
  drive(tab, 90, "Close")
  fill_in(tab, [1, 2, 3])
  saved = save_in(tab)
  link = link_from(tab, button: "Pack for a friend")
  expect toasts_in(tab) == packed_notice
  expect tally(open_page(link, browser: "friend")) == "0 crossings, par 3 · 18 arrangements fit"
  for _ in 0..2 {
    expect save_in(tab) == saved
    expect rows(tab).size == 1 and tab.texts(css(".fit")) == ["1 clink"]
    expect tab.texts(css(".mark:has(:checked)")) == ["1", "2", "3"]
    tab.reload()
  }

  lift_with(tab, [2, 3, 1])
  expect stars_won(tab) == every_star
}

test "packing doesn't cut a crossing short" {
  tab = open_page("/?crate=dairy-0")
  fill_in(tab, [1, 2, 3])
  set_off(tab, 90, "Close")
  tab.click("Pack for a friend")
  expect tally(tab) == "1 crossing, par 3 · 18 arrangements fit"
  wait(6s)
  expect tally(tab) == "1 crossing, par 3 · only one arrangement fits"
}

test "a friend's game is saved, and Copy a link passes its crate on" {
  friend = open_page(packed_link("orchard-0", [4, 1, 1, 3]), browser: "friend")
  drive(friend, 90, "Close")
  for _ in 0..2 {
    expect lanes(friend, "Crossing 1") == ["Level 1 2 bottles", "Level 2 none", "Clinks 1 pair"]
    expect tally(friend) == "1 crossing, par 4 · 7 arrangements fit"
    friend.reload()
    go_to(friend, "Moor Road")
    go_to(friend, "Orchard Track")
  }

  third = open_page(link_from(friend), browser: "third")
  expect rows(third).is_empty()
  lift_with(third, [1, 1, 1, 1])
  expect uncovered(third) == "4 1 1 3"
}

test "the link keeps By ear, and has neither my counts nor the levels" {
  tab = open_by_ear("night-3")
  set_off(tab, 240, "Wide")
  write_row(tab, 1, "0 1 2 2")
  fill_in(tab, [2, 5, 1, 4, 4, 3])
  link = link_from(tab, button: "Pack for a friend")
  label = link.replace("/?crate=night-packed-", "").strip_suffix("&by=ear") else ""
  expect label.size == 10 and label.bytes.all(letter => letter is 'a'..='z')
  friend = open_page(link, browser: "friend")
  expect friend.is_checked("By ear") and rows(friend).is_empty()
  set_off(friend, 240, "Wide")
  expect written_row(friend, 1) == "? ? ? ?"
  write_row(friend, 1, "1 1 1 0")
  expect tally(friend) == "1 crossing, par 7 · 96 arrangements fit"
  lift_with(friend, [2, 5, 1, 4, 4, 3])
  expect stars_won(friend) == ["Right"] and friend.is_visible("4 of 4 counts right")
}

test "a friend can take a hint and win Good Ear, even on bottles that are all alike" {
  friend = open_page(packed_link("dairy-0", [2, 2, 2]), browser: "friend")
  friend.click("By ear")
  friend.click("Hint")
  friend.click("Ask")
  expect friend.value("Speed") == "150"
  friend.click("Drive over the grid")
  write_row(friend, 1, "0 3 2")
  lift_with(friend, [2, 2, 2])
  expect stars_won(friend) == ["Right", "Certain"]
    and friend.is_visible("Dairy Lane 2 of 3 stars Good Ear")
}

test "the link asks before it replaces a game, and not once that game is its own" {
  link = packed_link("moor-0", [2, 4, 1, 3, 3])
  friend = open_page("/?crate=moor-1", browser: "friend")
  drive(friend, 90, "Close")
  saved = save_in(friend)
  friend.visit(link)
  friend.click("Cancel")
  expect save_in(friend) == saved
  friend.visit(link)
  friend.click("Swap crates")
  drive(friend, 150, "Close")
  for _ in 0..2 {
    expect lanes(friend, "Crossing 1") == ["Level 2 1 bottle", "Level 3 2 bottles", "Clinks 1 pair"]
    expect tally(friend) == "1 crossing, par 5 · 36 arrangements fit"
    friend.visit(link)
    expect friend.count(css("dialog")) == 0
  }
}

test "bottles are packed where they've been moved to, even if they're all alike" {
  tab = open_page("/?crate=dairy-0")
  (guess, moved) = each<(List<Level>, Str)>(([1, 2, 3], "2 1 3"), ([2, 2, 2], "2 2 2"))
  fill_in(tab, guess)
  tab.press_in("Move Bottle 1", "space")
  tab.press("right")
  tab.press("space")
  friend = open_page(link_from(tab, button: "Pack for a friend"), browser: "friend")
  lift_with(friend, [1, 1, 1])
  expect uncovered(friend) == moved
}

test "with an empty bottle or an unfair crate, the page says why and copies nothing" {
  (code, guess, reason) = each<(Str, List<Level>, Str)>(
    ("dairy-0", [], "still empty"),
    ("dairy-0", [1, 2], "still empty"),
    ("moor-0", [1, 2, 3, 1, 4], "sounds the same on every crossing"),
  )
  tab = open_page("/?crate={code}")
  fill_in(tab, guess)
  tab.set_clipboard("a shopping list")
  saved = save_in(tab)
  tab.click("Pack for a friend")
  expect toasts_in(tab).starts_with("No link was copied.") and toasts_in(tab).contains(reason)
  expect tab.copied() == "a shopping list" and save_in(tab) == saved
}

test "on every road and at any width, the bottles stand between the button and Lift the cloth" {
  tab = open_page("/")
  for road in Road.all {
    go_to(tab, road.title)
    for width in [320, 481, 929, 1280] {
      tab.resize(width, 740)
      gap = tab.bounding_box("Pack for a friend").y - tab.bounding_box("Lift the cloth").y
      expect gap > 200.0 and not tab.overflows_horizontally(css("html, .guess"))
    }
  }
}

// Whether opening this link asks before it replaces the game, which is then kept.
fn asks_first(tab: BrowserTab, link: Str) -> Bool {
  tab.visit(link)
  asks = tab.count(css("dialog")) > 0
  if asks { tab.click("Cancel") }
  asks
}

test "packing a guess doesn't tell whether it's my friend's crate" {
  set_time_limit(120s)
  sent = "/?crate=dairy-packed-19720"
  tab = open_page(sent)
  drive(tab, 90, "Close")
  guesses: List<List<Level>> = [[1, 2, 3], [2, 1, 3]]
  for guess in guesses {
    fill_in(tab, guess)
    link = link_from(tab, button: "Pack for a friend")
    expect toasts_in(tab) == packed_notice
    expect not link.contains("19720") and asks_first(tab, link)
    expect tally(tab) == "1 crossing, par 3 · 2 arrangements fit"
  }

  expect not asks_first(tab, sent) and rows(tab).size == 1
}

test "the notice is the same for a right guess and a wrong one, and Copy a link has its own" {
  sent = "/?crate=dairy-packed-19720"
  tab = open_page(sent)
  fill_in(tab, each([1, 2, 3], [2, 1, 3]))
  tab.click("Pack for a friend")
  expect toasts_in(tab) == packed_notice
  tab.reload()
  expect link_from(tab) == sent
  expect toasts_in(tab) == "Link copied. A friend who opens it gets this crate, with the cloth on."
}

test "a friend can't check a guess, though their link shows their game and can be passed on" {
  set_time_limit(120s)
  sent = packed_link("dairy-packed-19720", [1, 2, 3])
  friend = open_page(sent, browser: "friend")
  drive(friend, 90, "Close")
  expect not asks_first(friend, sent) and rows(friend).size == 1
  fill_in(friend, [1, 2, 3])
  expect asks_first(friend, link_from(friend, button: "Pack for a friend"))
  passed_on = link_from(friend)
  expect passed_on == sent
  third = open_page(passed_on, browser: "third")
  lift_with(third, [1, 1, 1])
  expect uncovered(third) == "1 2 3"
}
