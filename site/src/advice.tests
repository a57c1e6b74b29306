import test_tabs { BrowserTab, css }
import ./helpers { drive, fill_in, open_page, open_with, set_off }

with test_tabs

fn advice_in(tab: BrowserTab) -> Text { tab.texts(css("#advice")).join("") }

test "the advice says how to begin, and then how many bottles are empty" {
  tab = open_page("/?crate=dairy-0")
  expect advice_in(tab) == "Pick a level on each bottle. Either way around will do."
  fill_in(tab, [1])
  expect advice_in(tab) == "2 bottles are still empty."
}

test "a whole guess is checked against each trace" {
  tab = open_with(:dairy, [2, 1, 3])
  drive(tab, 90, "Close")
  drive(tab, 150, "Close")
  fill_in(tab, [1, 3])
  expect advice_in(tab) == "1 bottle is still empty." and tab.count(css(".fit")) == 0
  fill_in(tab, [1, 3, 2])
  expect advice_in(tab) == "It doesn't fit crossings 1 and 2."
  expect tab.texts(css(".fit")) == ["1 clink", "0 clinks"]
  fill_in(tab, [1, 2, 2])
  expect tab.texts(css(".fit")) == ["bottles", "bottles"]
  fill_in(tab, [1, 2, 3])
  expect advice_in(tab) == "It doesn't fit crossing 2."
  expect tab.texts(css(".fit")) == ["1 clink", "fits"]
  fill_in(tab, [3, 1, 2])
  expect advice_in(tab) == "It fits every trace so far."
}

test "a guess isn't checked against a crossing that's still being heard" {
  tab = open_with(:dairy, [2, 1, 3])
  fill_in(tab, [3, 3, 3])
  set_off(tab, 90, "Close")
  expect advice_in(tab) == "There's no trace to check it against yet."
  expect tab.count(css(".fit")) == 0
}
