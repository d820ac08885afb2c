import test_tabs { css, open_tab }

with test_tabs

test "the drawing has every gear and bearing of the layout, and can be paused" {
  tab = open_tab("/")
  expect tab.texts(css(".drawing .detail"))
    == ["sun 21 · planet 39 · ring 99", "wheel 82 · pinion 23", "wheel 88 · pinion 22"]
  expect (tab.count(css(".gear")), tab.count(css(".bearing"))) == (9, 4)
  tab.click("Pause the gears")
  expect tab.count(css(".drawing.paused")) == 1
}
