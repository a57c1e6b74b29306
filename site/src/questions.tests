import test_tabs { css, open_tab }
import ./game { Game }
import ./helpers {
  drive, fill_in, go_to, lift_with, open_by_ear, open_with, save_in, save_of, saved_game, set_off,
  set_save, tally, write_row,
}

with test_tabs

test "each question has its own words, and Escape closes it and changes nothing" {
  tab = open_by_ear("dairy-0")
  drive(tab, 90, "Close")
  write_row(tab, 1, "1 1 1")
  fill_in(tab, [2, 3, 1])
  saved = save_in(tab)
  for (button, question, no, yes) in [
    ("New crate", "Pack a new crate?", "Cancel", "Swap crates"),
    ("Hint", "Ask the driver?", "Cancel", "Ask"),
    ("By ear", "Stop playing by ear?", "Keep listening", "Turn it off"),
    ("Lift the cloth", "Lift the cloth anyway?", "Keep thinking", "Lift it"),
  ] {
    tab.click(button)
    expect tab.texts(css("dialog h2, dialog button")) == [question, no, yes]
    tab.press("escape")
    expect tab.count(css("dialog")) == 0 and save_in(tab) == saved and tab.is_checked("By ear")
    expect tally(tab) == "1 crossing, par 3 · 2 arrangements fit"
  }
}

test "a yes to a question doesn't touch a game that another tab has swapped in" {
  tab = open_with(:dairy, [2, 1, 3])
  fill_in(tab, [1])
  (asker, yes) = each(("New crate", "Swap crates"), ("Hint", "Ask"), ("a link", "Swap crates"))
  if asker == "a link" { tab.visit("/?crate=dairy-999") } else { tab.click(asker) }
  var newer = Game(:orchard, :by_page(5))
  newer.fill(0, 2)
  set_save(tab, save_of(newer))
  tab.click(yes)
  expect saved_game(tab) == newer
}

test "a yes to turning it off doesn't touch a game that another tab has swapped in" {
  first = open_by_ear("dairy-0")
  set_off(first, 90, "Close")
  first.click("By ear")
  second = open_tab("/")
  go_to(second, "Moor Road")
  set_off(second, 90, "Close")
  first.click("Turn it off")
  expect first.is_checked("By ear") and second.is_checked("By ear")
}

test "a yes to the warning doesn't open a crate that another tab has swapped in" {
  first = open_with(:dairy, [2, 1, 3])
  set_off(first, 90, "Close")
  drive(first, 150, "Close")
  lift_with(first, [1, 2, 3])
  second = open_tab("/")
  go_to(second, "Orchard Track")
  fill_in(second, [1, 2, 3, 4])
  first.click("Lift it")
  expect first.is_visible("Lift the cloth") and second.is_visible("Lift the cloth")
}
