import test_tabs { BrowserTab, css, wait }
import ./helpers {
  drive, every_star, fill_in, go_to, lanes, lift_with, open_by_ear, open_page, open_with, set_off,
  stars_won, tally, uncovered, write_row,
}

with test_tabs

fn best_stars(tab: BrowserTab) -> Int { tab.count(css(".best .won")) }

// Two crossings settle this crate.
fn open_settled() -> BrowserTab {
  tab = open_with(:dairy, [2, 1, 3])
  set_off(tab, 90, "Close")
  drive(tab, 150, "Close")
  tab
}

test "a mirror image wins every star, and the next road is offered" {
  tab = open_settled()
  expect tab.is_disabled("Lift the cloth")
  lift_with(tab, [3, 1, 2])
  expect tab.is_focused(css("#verdict"))
  expect tab.texts(css("#verdict header"))
    == ["That's the crate! You had it from the other side of the truck."]
  expect tab.texts(css("figure")) == ["Under the cloth 2 1 3", "Your guess 3 1 2"]
  expect uncovered(tab) == "2 1 3"
  expect stars_won(tab) == every_star
  tab.reload()
  tab.click("On to Orchard Track")
  expect tally(tab) == "0 crossings, par 4 · 136 arrangements fit"
  expect best_stars(tab) == 3 and tab.count(css(".slot")) == 0
}

test "a lucky guess wins one star, which a later miss doesn't take away" {
  tab = open_with(:dairy, [2, 1, 3])
  lift_with(tab, [2, 1, 3])
  expect tab.texts(css("#verdict header")) == ["That's the crate!"]
  expect stars_won(tab) == ["Right"]
  tab.click("Another crate")
  lift_with(tab, [1, 1, 1])
  expect tab.is_visible("Not this time") and best_stars(tab) == 1
}

test "a guess that the traces rule out gets a warning, and then an explanation" {
  tab = open_settled()
  lift_with(tab, [1, 2, 3])
  expect tab.is_visible("You get one guess. It doesn't fit crossing 2.")
  tab.click("Keep thinking")
  expect tab.count(css(".slot")) == 0
  tab.click("Lift the cloth")
  tab.click("Lift it")
  expect tab.is_visible("Shaking levels 2 and 3 tells the two apart.") and best_stars(tab) == 0
  tab.click("Hear the crate")
  wait(1500ms)
  expect tab.texts(css(".slot.shaking text")) == ["2", "3"]
}

test "a guess that the last trace rules out gets a warning while the truck is still braking" {
  tab = open_with(:dairy, [2, 1, 3])
  fill_in(tab, [1, 3, 2])
  set_off(tab, 90, "Close")
  wait(3200ms)
  expect lanes(tab, "Crossing 1") == ["Level 1 1 bottle", "Level 2 1 bottle", "Clinks 1 pair"]
  tab.click("Lift the cloth")
  expect tab.is_visible("You get one guess. It doesn't fit crossing 1.")
}

// The ledger that's left once the cloth is off is the judge of whether a warning was due.
test "whenever the cloth is lifted, there's a warning exactly if a crossing rules the guess out" {
  set_time_limit(120s)
  tab = open_with(:dairy, [2, 1, 3])
  set_off(tab, 90, "Close")

  // One guess fits both crossings, and the other only the first.
  fill_in(tab, each([3, 1, 2], [1, 2, 3]))
  set_off(tab, 150, "Close")
  match each("setting off", "on the grid", "braking", "at rest", "a replay", "a test drive") {
    "setting off" => {}
    "on the grid" => wait(1500ms)
    "braking" => wait(3200ms)
    "at rest" => wait(6s)
    "a replay" => tab.click("Replay crossing 2")
    else => tab.click("Test-drive my guess")
  }

  tab.click("Lift the cloth")
  was_warned = tab.is_visible("Lift the cloth anyway?")
  if was_warned { tab.click("Lift it") }
  expect tab.count(css("#verdict")) == 1 and tab.count(css(".fit")) == 2
  expect was_warned == (tab.count(css(".misfit")) > 0)
}

test "driving with the cloth off changes neither the tally nor the stars" {
  tab = open_with(:dairy, [2, 1, 3])
  fill_in(tab, [2, 1, 3])
  set_off(tab, 90, "Close")
  tab.click("Lift the cloth")
  drive(tab, 150, "Close")
  expect lanes(tab, "With the cloth off") == ["Level 2 1 bottle", "Level 3 1 bottle", "Clinks none"]
  expect tally(tab) == "1 crossing, par 3 · 2 arrangements fit"
  expect stars_won(tab) == ["Right"]
}

test "a lucky guess on the last road uncovers the picture, and no next road is offered" {
  tab = open_page("/?crate=night-3")
  picture = css(".scene > svg")
  expect tab.name_of(picture) == "A truck with a covered crate"
  lift_with(tab, [5, 3, 2, 3, 4, 5])
  expect stars_won(tab) == ["Right"]
  expect tab.name_of(picture) == "A truck with bottles at levels 5, 4, 3, 2, 3 and 5"
  expect tab.texts(css("#verdict button")) == ["Another crate"]
}

test "going on to a road keeps a game that's under way there" {
  tab = open_with(:dairy, [2, 1, 3])
  go_to(tab, "Orchard Track")
  fill_in(tab, [4])
  go_to(tab, "Dairy Lane")
  lift_with(tab, [2, 1, 3])
  tab.click("On to Orchard Track")
  expect tab.is_checked("Bottle 1, level 4")
}

test "going on to a road whose crate is already open brings a new one" {
  tab = open_with(:dairy, [2, 1, 3])
  go_to(tab, "Orchard Track")
  lift_with(tab, [1, 1, 1, 1])
  go_to(tab, "Dairy Lane")
  lift_with(tab, [2, 1, 3])
  tab.click("On to Orchard Track")
  expect tab.is_disabled("Lift the cloth") and tab.count(css(".picker")) == 4
}

// What the player wrote, in a ledger of one row, as a screen reader hears it.
fn marked(tab: BrowserTab) -> List<Text> {
  cells =
    List.filled_by(tab.count(css(".ledger th")), it => ".ledger td:nth-child({it + 1}) .marked")
  cells.filter(it => tab.count(css(it)) > 0).map(it => tab.name_of(css(it)))
}

test "by ear, lifting the cloth shows the true counts, and marks the player's" {
  tab = open_by_ear("dairy-0")
  drive(tab, 90, "Close")
  write_row(tab, 1, "1 ? 1")
  lift_with(tab, [2, 3, 1])
  tab.click("Lift it")
  expect tab.texts(css(".ledger .count, .ledger b, .fit")) == ["×1", "×1", "0", "fits"]
  expect marked(tab) == ["You wrote 1: right", "You wrote nothing: wrong", "You wrote 1: wrong"]
  expect tab.texts(css(".marked.wrong")) == ["?", "1"]
  expect tally(tab) == "1 crossing, par 3 · only one arrangement fits"
  expect tab.is_visible("1 of 3 counts right") and stars_won(tab) == every_star
}

fn ear_report(tab: BrowserTab) -> List<Text> { tab.texts(css(".ear-report p")) }

test "by ear, a result with no crossings says nothing about counts" {
  tab = open_by_ear("dairy-0")
  lift_with(tab, [1, 2, 3])
  expect tab.is_visible("Not this time") and not tab.has_text(css("#verdict"), "count")
  expect tab.count(css(".ear-report")) == 0
}

test "every count right wins Good Ear, which a later miss and a reload don't take away" {
  tab = open_by_ear("dairy-0")
  drive(tab, 90, "Close")

  // A slip that's corrected costs nothing.
  write_row(tab, 1, "2 2 0")
  tab.click("Hint")
  write_row(tab, 1, "1 1 0")
  lift_with(tab, [1, 3, 2])
  expect stars_won(tab) == every_star and ear_report(tab) == ["3 of 3 counts right", "Good Ear"]
  tab.click("Another crate")
  lift_with(tab, [1, 1, 1])
  tab.reload()
  expect tab.is_visible("Not this time") and ear_report(tab).is_empty()
  expect tab.is_visible("Dairy Lane 3 of 3 stars Good Ear") and tab.count(css(".good-ear")) == 1
}

test "there's no Good Ear with a wrong or blank count, or if By ear went off" {
  (numbers, report) =
    each(("1 1 1", "2 of 3 counts right"), ("1 1 ?", "2 of 3 counts right"), ("1 1 0", ""))
  tab = open_by_ear("dairy-0")
  drive(tab, 90, "Close")
  write_row(tab, 1, numbers)
  if report == "" {
    tab.click("By ear")
    tab.click("Turn it off")
  }

  lift_with(tab, [2, 3, 1])
  if numbers == "1 1 1" { tab.click("Lift it") }
  expect stars_won(tab) == every_star and ear_report(tab).join("") == report
  expect tab.count(css(".good-ear")) == 0
}

test "a lucky guess wins no Good Ear, even with every count right" {
  tab = open_by_ear("night-3")
  tab.resize(320, 740)
  set_off(tab, 240, "Wide")
  write_row(tab, 1, "0 1 2 2")
  set_off(tab, 420, "Wide")
  write_row(tab, 2, "1 2 1 2 5")
  lift_with(tab, [5, 4, 3, 2, 3, 5])
  expect stars_won(tab) == ["Right"] and ear_report(tab) == ["7 of 7 counts right"]
  expect tab.count(css(".good-ear")) == 0
}
