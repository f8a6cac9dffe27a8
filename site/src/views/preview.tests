import test_tabs { css, open_tab }
import ../helpers { open_with, percents }

with test_tabs

test "the preview draws the picks at the chosen size, which a reload keeps" {
  tab = open_with("minus")
  expect tab.bounding_box(css(".on-light svg")).width == 16.0
  tab.click("24 px")
  tab.reload()
  expect tab.bounding_box(css(".on-dark svg")).width == 24.0
  expect tab.attribute(css(".on-dark path"), "d") == "M5 12L19 12"
}

test "the preview is in the tray's order" {
  tab = open_with("minus sun home")
  expect tab.count(css(".on-light svg")) == 3
  expect tab.attribute(css(".on-light svg:first-child path"), "d") == "M5 12L19 12"
}

// test/squint-blurs.mjs checks that this class blurs the icons.
test "Squint marks the preview for blurring, changes no percent, and is off after a reload" {
  tab = open_tab("/")
  tab.click("Squint")
  expect tab.is_checked("Squint") and tab.count(css(".squinting .bar")) == 2
  expect percents(tab) == ["91%", "89%", "87%"]
  tab.reload()
  expect not tab.is_checked("Squint") and tab.count(css(".squinting")) == 0
}
