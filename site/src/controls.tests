import test_tabs { BrowserTab, css, open_tab, wait }
import ./helpers {
  drive, every_star, go_to, lift_with, open_by_ear, open_with, rows, save_in, set_off, stars_won,
  tally, write_row,
}
import ./packing { pack }
import ./road { Road }
import ./shaking { Crossing }

with test_tabs

test "the forecast and the dial follow the speed and the spacing" {
  tab = open_tab("/")
  tab.type("Speed", "120")
  expect tab.texts(css("#speed, #spacing")) == ["1.2 m/s", "10 cm"]
  expect tab.texts(css("#forecast")) == ["12 bumps a second shakes level 2"]
  expect tab.texts(css(".label.shaken text")) == ["Level 2", "12/s"]

  // The needle meets the hump at its very top.
  expect tab.attribute(css(".needle circle"), "cy") == "26"
  expect tab.attribute(css(".hump.shaken"), "d") == "M 192 88 Q 288 -36 384 88"
  expect (tab.attribute(css(".needle"), "style") else "").contains("288")

  tab.click("Wide")
  expect tab.texts(css("#forecast")) == ["6 bumps a second shakes levels 1 and 2"]
  expect tab.count(css(".hump.shaken")) == 2
  expect tab.attribute(css(".hump.level-2"), "d") == "M 48 88 Q 288 -36 528 88"
}

// A crate is only fair if the player can make each crossing that the packer counted on.
test "the controls reach just the crossings that each road offers" {
  set_time_limit(120s)
  tab = open_tab("/")
  for road in Road.all {
    go_to(tab, road.title)
    tab.press_in("Speed", "home")
    var speeds = List<Text>()
    while not speeds.has(tab.value("Speed")) {
      speeds.push(tab.value("Speed"))
      tab.press("right")
    }

    expect speeds == Set.of(road.crossings().map(it => "{it.speed}")).keys()
    for spacing in Spacing.all {
      set_off(tab, road.top_speed, spacing.label)
      expect rows(tab)[0].contains(words.settings(Crossing { speed: road.top_speed, spacing }))
    }
  }
}

test "the forecast warns of a crossing that's too fast" {
  tab = open_tab("/")
  tab.type("Speed", "300")
  expect tab.texts(css("#forecast")) == ["30 bumps a second is too fast to shake anything"]
  expect tab.count(css(".hump.shaken")) == 0
}

test "the forecast warns of a crossing that would tell nothing new" {
  tab = open_with(:dairy, [2, 1, 3])
  drive(tab, 90, "Close")
  tab.click("Medium")
  tab.type("Speed", "150")
  expect tab.texts(css("#forecast"))
    == ["10 bumps a second shakes levels 1 and 2, as in crossing 1"]
}

test "a hint sets up the crossing that settles it, and costs the third star" {
  tab = open_with(:dairy, [2, 1, 3])
  drive(tab, 90, "Close")
  tab.click("Hint")
  tab.click("Ask")
  expect tab.is_visible("Try shaking levels 2 and 3. The controls are set.")
  tab.click("Drive over the grid")
  wait(6s)
  expect tally(tab) == "2 crossings, par 3 · only one arrangement fits"
  lift_with(tab, [2, 1, 3])
  expect stars_won(tab) == ["Right", "Certain"]
}

test "a hint costs nothing if it's declined, or if there's nothing left to learn" {
  tab = open_with(:dairy, [2, 1, 3])
  drive(tab, 90, "Close")
  tab.click("Hint")
  tab.click("Cancel")
  expect tab.value("Speed") == "90"
  drive(tab, 150, "Close")
  tab.click("Hint")
  expect tab.is_visible("You've heard enough. Only one arrangement fits your traces.")
  lift_with(tab, [2, 1, 3])
  expect stars_won(tab) == every_star
}

test "by ear, a hint that only asks for blanks or says that nothing can help is free" {
  tab = open_by_ear("dairy-0")
  drive(tab, 90, "Close")
  for (numbers, answer) in [
    ("? ? ?", "Fill in the blank counts first: levels 1 and 2, and the clinks of crossing 1."),
    ("3 ? 2", "Fill in the blank counts first: level 2."),
    ("1 1 ?", "Fill in the blank counts first: the clinks of crossing 1."),
    ("2 2 0", "No crossing can help, since no arrangement fits your counts."),
    ("1 1 0", "You've heard enough. Only one arrangement fits your counts."),
  ] {
    write_row(tab, 1, numbers)
    tab.click("Hint")
    expect tab.is_visible(answer) and tab.count(css("dialog")) == 0
  }

  lift_with(tab, [2, 3, 1])
  expect stars_won(tab) == every_star
}

test "by ear, a hint names every blank count of several crossings" {
  tab = open_by_ear("dairy-0")
  drive(tab, 90, "Close")
  drive(tab, 150, "Close")
  tab.click("Hint")
  expect tab.is_visible(
    "Fill in the blank counts first: levels 1, 2 and 3, and the clinks of crossings 1 and 2."
  )
  write_row(tab, 1, "? 1 0")
  expect tally(tab) == "2 crossings, par 3 · 3 arrangements fit"
  tab.click("Hint")
  expect tab.is_visible(
    "Fill in the blank counts first: levels 1 and 3, and the clinks of crossing 2."
  )
}

// They're 1 1 1 4 1 and 1 1 4 1 1.
test "by ear, no crossing can help if the counts leave two arrangements that sound alike" {
  tab = open_by_ear("moor-0")
  drive(tab, 270, "Wide")
  write_row(tab, 1, "4 0 0 2")
  expect tally(tab) == "1 crossing, par 5 · 2 arrangements fit"
  saved = save_in(tab)
  tab.click("Hint")
  expect tab.is_visible(
    "No crossing can help, since the arrangements that are left all sound alike."
  )
  expect save_in(tab) == saved and tab.value("Speed") == "270"
}

// With its true counts, this crate would need no hint.
test "by ear, a hint follows a wrong count, and costs the third star" {
  tab = open_by_ear("dairy-0")
  drive(tab, 90, "Close")
  write_row(tab, 1, "1 1 1")
  tab.click("Hint")
  tab.click("Ask")
  expect tab.is_visible("Try shaking levels 2 and 3. The controls are set.")
  write_row(tab, 1, "1 1 0")
  lift_with(tab, [2, 3, 1])
  expect stars_won(tab) == ["Right", "Certain"]
}

test "the slider stays put while the forecast changes" {
  tab = open_with(:night, pack(:night, 0))
  set_off(tab, 300, "Wide")
  for width in [340, 500, 950, 1280] {
    tab.resize(width, 800)
    tab.type("Speed", "60")
    before = gap_above_slider(tab)
    tab.type("Speed", "300")
    expect gap_above_slider(tab) == before
  }
}

fn gap_above_slider(tab: BrowserTab) -> F64 {
  tab.bounding_box("Speed").y - tab.bounding_box(css("form")).y
}
