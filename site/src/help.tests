import test_tabs { css, open_tab }

with test_tabs

test "the help's examples sound as their captions say" {
  tab = open_tab("/")
  tab.click("How to play")
  expect tab.texts(css(".help .clinks, .help figcaption")) == [
    "Clinks 1 pair",
    "The 1 and the 2 touch, so they clink.",
    "Clinks none",
    "The 3 stands still between them.",
  ]
  tab.click("Got it")
  expect tab.count(css("dialog")) == 0
}

test "the help explains packing and playing by ear, and can be read to its end on a small phone" {
  tab = open_tab("/")
  tab.resize(320, 568)
  tab.click("How to play")
  expect tab.has_text(css(".help"), "press Pack for a friend")
  expect tab.is_visible("Playing by ear") and not tab.overflows_horizontally(css(".help"))
  tab.click("Got it")
  expect tab.count(css("dialog")) == 0
}
