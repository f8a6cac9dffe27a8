import test_tabs { css }
import ../helpers { open_with }

with test_tabs

test "the preview draws the picks at the chosen size, which a reload keeps" {
  tab = open_with("minus")
  expect tab.bounding_box(css(".on-light svg")).width == 16.0
  tab.click("24 px")
  tab.reload()
  expect tab.bounding_box(css(".on-dark svg")).width == 24.0
  expect tab.attribute(css(".on-dark path"), "d") == "M5 12L19 12"
}

test "the preview is in the tray's order" {
  tab = open_with("minus sun home")
  expect tab.count(css(".on-light svg")) == 3
  expect tab.attribute(css(".on-light svg:first-child path"), "d") == "M5 12L19 12"
}
