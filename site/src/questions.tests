import test_tabs { css }
import ./helpers { drive, fill_in, open_by_ear, save_in, tally, write_row }

with test_tabs

test "each question has its own words, and Escape closes it and changes nothing" {
  tab = open_by_ear("dairy-0")
  drive(tab, 90, "Close")
  write_row(tab, 1, "1 1 1")
  fill_in(tab, [2, 3, 1])
  saved = save_in(tab)
  for (button, question, no, yes) in [
    ("New crate", "Pack a new crate?", "Cancel", "Swap crates"),
    ("Hint", "Ask the driver?", "Cancel", "Ask"),
    ("By ear", "Stop playing by ear?", "Keep listening", "Turn it off"),
    ("Lift the cloth", "Lift the cloth anyway?", "Keep thinking", "Lift it"),
  ] {
    tab.click(button)
    expect tab.texts(css("dialog h2, dialog button")) == [question, no, yes]
    tab.press("escape")
    expect tab.count(css("dialog")) == 0 and save_in(tab) == saved and tab.is_checked("By ear")
    expect tally(tab) == "1 crossing, par 3 · 2 arrangements fit"
  }
}
