import test_tabs { css, open_tab }
import ../helpers { choose, held, ids, labels, open_with, picked, rename, sample }

with test_tabs

test "icons join the tray in the order they're picked, and leave by either button" {
  tab = open_with("sun home moon")
  expect picked(tab) == "sun home moon" and tab.attribute("Pick sun", "aria-pressed") == "true"
  tab.click("Pick home")
  tab.click("Remove sun")
  expect picked(tab) == "moon" and tab.attribute("Pick sun", "aria-pressed") == "false"
}

test "a pick can be dragged to another place" {
  tab = open_with("sun home moon")
  tab.drag(css(".pick", text: "moon"), css(".picks li", text: "sun"))
  expect picked(tab) == "moon sun home"
}

test "a dragged pick keeps its label and its hold, and Ctrl+Z takes back just the move" {
  set_time_limit(120s)
  tab = open_with("sun home moon")
  rename(tab, "moon", "Night")
  choose(tab, "Hold", "Night")
  tab.drag(css(".pick", showing: "Night"), css(".picks li", text: "sun"))
  expect ids(tab) == "night sun home" and held(tab) == ["Night"]
  tab.press("ctrl+z")
  expect ids(tab) == "sun home night" and held(tab) == ["Night"]
}

test "emptying the tray can be undone and redone, and it stays empty after a reload" {
  tab = open_with("sun moon")
  tab.click("Empty the tray")
  tab.click("Undo")
  expect picked(tab) == "sun moon"
  tab.click("Redo")
  tab.reload()
  expect picked(tab) == ""
  tab.click("Load a sample toolbar")
  expect tab.count(css(".pick")) == 8
}

test "Undo brings back an emptied tray's holds and labels, and the sample has none" {
  set_time_limit(120s)
  tab = open_tab("/")
  choose(tab, "Hold", "folder")
  rename(tab, "clock", "History")
  tab.click("Empty the tray")
  tab.click("Undo")
  expect held(tab) == ["folder"] and labels(tab).last() == "History"
  tab.click("Empty the tray")
  tab.click("Load a sample toolbar")
  expect held(tab) == [] and labels(tab).join(" ") == sample
}
