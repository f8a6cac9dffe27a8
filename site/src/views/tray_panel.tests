import test_tabs { css }
import ../helpers { open_with, picked }

with test_tabs

test "icons join the tray in the order they're picked, and leave by either button" {
  tab = open_with("sun home moon")
  expect picked(tab) == "sun home moon" and tab.attribute("Pick sun", "aria-pressed") == "true"
  tab.click("Pick home")
  tab.click("Remove sun")
  expect picked(tab) == "moon" and tab.attribute("Pick sun", "aria-pressed") == "false"
}

test "the preview draws the picks at the chosen size, which a reload keeps" {
  tab = open_with("minus")
  expect tab.bounding_box(css(".on-light svg")).width == 16.0
  tab.click("24 px")
  tab.reload()
  expect tab.bounding_box(css(".on-dark svg")).width == 24.0
  expect tab.attribute(css(".on-dark path"), "d") == "M5 12L19 12"
}

test "the preview is in the tray's order" {
  tab = open_with("minus sun home")
  expect tab.count(css(".on-light svg")) == 3
  expect tab.attribute(css(".on-light svg:first-child path"), "d") == "M5 12L19 12"
}

test "a pick can be dragged to another place" {
  tab = open_with("sun home moon")
  tab.drag(css(".pick", text: "moon"), css(".picks li", text: "sun"))
  expect picked(tab) == "moon sun home"
}

test "emptying the tray can be undone and redone, and it stays empty after a reload" {
  tab = open_with("sun moon")
  tab.click("Empty the tray")
  tab.click("Undo")
  expect picked(tab) == "sun moon"
  tab.click("Redo")
  tab.reload()
  expect picked(tab) == ""
  tab.click("Load a sample toolbar")
  expect tab.count(css(".pick")) == 8
}
