import test_tabs { css, open_tab }

with test_tabs

test "the forecast and the dial follow the speed and the spacing" {
  tab = open_tab("/")
  tab.type("Speed", "120")
  expect tab.texts(css("#speed, #spacing")) == ["1.2 m/s", "10 cm"]
  expect tab.texts(css("#forecast")) == ["12 bumps a second shakes level 2"]
  expect tab.texts(css(".label.shaken text")) == ["Level 2", "12/s"]

  // The needle meets the hump at its very top.
  expect tab.attribute(css(".needle circle"), "cy") == "26"
  expect tab.attribute(css(".hump.shaken"), "d") == "M 192 88 Q 288 -36 384 88"
  expect (tab.attribute(css(".needle"), "style") else "").contains("288")

  tab.click("Wide")
  expect tab.texts(css("#forecast")) == ["6 bumps a second shakes levels 1 and 2"]
  expect tab.count(css(".hump.shaken")) == 2
}

test "the forecast warns of a crossing that's too fast" {
  tab = open_tab("/")
  tab.type("Speed", "300")
  expect tab.texts(css("#forecast")) == ["30 bumps a second is too fast to shake anything"]
  expect tab.count(css(".hump.shaken")) == 0
}
