import test_tabs { css }
import ../helpers { open_with, picked }

with test_tabs

test "icons join the tray in the order they're picked, and leave by either button" {
  tab = open_with("sun home moon")
  expect picked(tab) == "sun home moon" and tab.attribute("Pick sun", "aria-pressed") == "true"
  tab.click("Pick home")
  tab.click("Remove sun")
  expect picked(tab) == "moon" and tab.attribute("Pick sun", "aria-pressed") == "false"
}

test "a pick can be dragged to another place" {
  tab = open_with("sun home moon")
  tab.drag(css(".pick", text: "moon"), css(".picks li", text: "sun"))
  expect picked(tab) == "moon sun home"
}

test "emptying the tray can be undone and redone, and it stays empty after a reload" {
  tab = open_with("sun moon")
  tab.click("Empty the tray")
  tab.click("Undo")
  expect picked(tab) == "sun moon"
  tab.click("Redo")
  tab.reload()
  expect picked(tab) == ""
  tab.click("Load a sample toolbar")
  expect tab.count(css(".pick")) == 8
}
