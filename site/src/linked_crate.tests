// Opening a link. Copying one is tested in sharing.tests, and the codes in link.tests.
import test_tabs { css, open_tab }
import ./helpers { lift_with, link_from, open_by_ear, open_with, rows, set_off, uncovered }

with test_tabs

test "a link that's already been shared still leads to its crate" {
  set_time_limit(120s)
  (code, crate) = each(
    ("dairy-6", "1 3 3"),
    ("orchard-0", "2 4 3 3"),
    ("moor-4217", "1 2 3 3 3"),
    ("ridge-999999", "5 3 5 4 5"),
    ("night-3", "5 4 3 2 3 5"),
    ("dairy-packed-19720", "1 2 3"),
    ("orchard-packed-25282", "4 1 1 3"),
    ("moor-packed-316343", "2 4 1 3 3"),
    ("ridge-packed-573675", "5 5 5 5 5"),
    ("night-packed-467799", "2 5 1 4 4 3"),
    ("night-packed-107840", "3 2 1 1 5 4"),
    ("dairy-packed-bbbbbbgsbm", "1 2 3"),
    ("orchard-packed-bbbbcncffn", "4 1 1 3"),
    ("moor-packed-jddvhvkktb", "2 4 1 3 3"),
    ("ridge-packed-tmsgrhdcct", "5 5 5 5 5"),
    ("night-packed-kgjpkcpqpr", "2 5 1 4 4 3"),
  )
  tab = open_tab("/?crate={code}")
  lift_with(tab, List.filled(tab.count(css(".picker")), 1))
  expect uncovered(tab) == crate
}

test "a link asks before it replaces a crate that's under way" {
  tab = open_with(:dairy, [2, 1, 3])
  set_off(tab, 90, "Close")
  tab.visit("/?crate=dairy-999")
  tab.click("Cancel")
  expect rows(tab).size == 1
  tab.visit("/?crate=dairy-999")
  tab.click("Swap crates")
  expect rows(tab).is_empty()
}

test "a link to the player's own crate keeps their game, even once its cloth is off" {
  tab = open_tab("/?crate=dairy-6")
  set_off(tab, 90, "Close")
  tab.visit("/?crate=dairy-6")
  expect tab.count(css("dialog")) == 0 and rows(tab).size == 1
  lift_with(tab, [1, 3, 3])
  tab.visit("/?crate=dairy-6")
  expect tab.is_visible("That's the crate!")
}

test "a crate that's packed by hand isn't taken for the page's, with the same number or bottles" {
  // The packed crate is 2 3 1, and so is dairy-0.
  (held, linked) = each(
    ("dairy-768730", "dairy-packed-768730"),
    ("dairy-packed-768730", "dairy-768730"),
    ("dairy-0", "dairy-packed-768730"),
  )
  tab = open_tab("/?crate={held}")
  set_off(tab, 90, "Close")
  other = open_tab("/?crate={linked}")
  other.click("Swap crates")
  expect tab.count(css(".run")) == 0 and link_from(tab) == "/?crate={linked}"
}

test "a link keeps the setting that it was copied with, and an old link opens an ordinary game" {
  tab = open_by_ear("night-3")
  set_off(tab, 240, "Wide")
  shared = "/?crate=night-3&by=ear"
  expect link_from(tab) == shared
  friend = open_tab(shared, browser: "friend")
  expect friend.is_checked("By ear") and rows(friend).is_empty()
  expect link_from(friend) == shared
  friend.click("New crate")
  expect friend.is_checked("By ear") and link_from(friend) != shared

  // Dairy Lane has a game already, and Moor Road has none.
  code = each("dairy-0", "moor-0")
  friend.visit("/?crate={code}")
  expect not friend.is_checked("By ear") and link_from(friend) == "/?crate={code}"
  friend.visit("/?crate=dairy-1&by=ear")
  expect friend.is_checked("By ear")
}

test "a link to a crate that's already held leaves its setting alone" {
  tab = open_tab("/?crate=dairy-0")
  tab.visit("/?crate=dairy-0&by=ear")
  expect not tab.is_checked("By ear")
  tab.click("By ear")
  tab.visit("/?crate=dairy-0")
  expect tab.is_checked("By ear")
}

test "a broken link says so" {
  expect open_tab("/?crate={each("moon-1", "moor-packed-1")}")
    .is_visible("That link doesn't lead to a crate.")
}
