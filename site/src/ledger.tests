import test_tabs { css }
import ./game { Game }
import ./helpers { open_game, rows }
import ./road { Road }

with test_tabs

test "the ledger has a row for every crossing that there is, and fits a phone" {
  var played = Game(:night, 7)
  for crossing in Road.night.crossings() { played.cross(crossing) }
  tab = open_game(played)
  expect rows(tab).size == 45
  tab.resize(360, 740)
  expect not tab.overflows_horizontally(css("html, .ledger"))
}
