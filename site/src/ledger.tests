import test_tabs { BrowserTab, css }
import ./counts { true_counts }
import ./game { Game }
import ./helpers { open_game, rows }
import ./packing { pack }
import ./road { Road }

with test_tabs

test "the ledger has a row for every crossing that there is, and fits any window" {
  set_time_limit(120s)
  var played = Game(:night, :by_page(7), is_by_ear: each(false, true))
  for crossing in Road.night.crossings() { played.cross(crossing) }
  for count in true_counts(:night, pack(:night, 7), played.heard) {
    played.write(count.subject, count.number)
  }

  // These are the crate's bottles in another order, which gets the longest marks.
  for id, level in pack(:night, 7).sorted() { played.fill(id, level) }
  tab = open_game(played)
  expect rows(tab).size == 45 and tab.is_visible("2 clinks")
  expect_to_fit(tab)
  tab.click("Lift the cloth")
  tab.click("Lift it")
  expect_to_fit(tab)
}

// The page has two columns from 929 pixels.
fn expect_to_fit(tab: BrowserTab) {
  for width in [320, 360, 481, 545, 929, 1100, 1280] {
    tab.resize(width, 740)
    expect (width, tab.overflows_horizontally(css("html, .panel, .ledger"))) == (width, false)
  }
}
