import test_tabs { css, open_tab }
import ./helpers { fill_in, go_to, lift_with, open_by_ear, save_in, set_off }

with test_tabs

test "the switch is off for a new player, and free until the first crossing" {
  tab = open_tab("/")
  expect not tab.is_checked("By ear")
  fill_in(tab, [1, 2, 3])
  tab.click("Test-drive my guess")
  for is_on in [true, false, true] {
    tab.click("By ear")
    expect tab.is_checked("By ear") == is_on and tab.count(css("dialog")) == 0
  }

  tab.reload()
  expect tab.is_checked("By ear")
}

test "an ordinary game can't go by ear after a crossing" {
  tab = open_tab("/")
  set_off(tab, 90, "Close")
  expect tab.is_disabled("By ear") and not tab.is_checked("By ear")
}

test "after a crossing, turning it off asks first and is for good" {
  tab = open_by_ear("dairy-0")
  set_off(tab, 90, "Close")
  saved = save_in(tab)
  tab.click("By ear")
  tab.click("Keep listening")
  expect tab.is_checked("By ear") and save_in(tab) == saved
  tab.click("By ear")
  tab.click("Turn it off")
  expect tab.is_disabled("By ear") and not tab.is_checked("By ear")
  tab.reload()
  expect tab.is_disabled("By ear") and not tab.is_checked("By ear")
}

test "lifting the cloth locks the switch, even with no crossing" {
  tab = open_tab("/")
  is_on = each(true, false)
  if is_on { tab.click("By ear") }
  lift_with(tab, [1, 1, 1])
  expect tab.is_disabled("By ear") and tab.is_checked("By ear") == is_on
}

test "a new game starts with the setting of the game just left" {
  set_time_limit(120s)
  is_on = each(true, false)
  tab = open_tab("/?crate=orchard-0")

  // Orchard Track has a finished game with the other setting.
  if not is_on { tab.click("By ear") }
  lift_with(tab, [1, 1, 1, 1])
  tab.visit("/?crate=dairy-0")
  if is_on { tab.click("By ear") }
  match each("New crate", "Moor Road", "Another crate", "On to Orchard Track") {
    "New crate" => tab.click("New crate")
    "Moor Road" => go_to(tab, "Moor Road")
    button => {
      lift_with(tab, [2, 3, 1])
      tab.click(button)
    }
  }

  expect tab.is_enabled("By ear") and tab.is_checked("By ear") == is_on
}

test "each road's game keeps its own setting" {
  tab = open_tab("/")
  go_to(tab, "Moor Road")
  tab.click("By ear")
  go_to(tab, "Dairy Lane")
  expect not tab.is_checked("By ear")
  go_to(tab, "Moor Road")
  expect tab.is_checked("By ear")
}
