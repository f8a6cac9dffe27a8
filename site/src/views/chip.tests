import test_tabs { open_tab }
import ../helpers { choose, held, open_with, rename }

with test_tabs

test "a hold and a release are each one step, and another tab shares the hold and the label" {
  set_time_limit(120s)
  tab = open_with("sun moon")
  other = open_tab("/")
  choose(tab, "Hold", "moon")
  rename(tab, "moon", "Night")
  expect held(tab) == ["Night"] and held(other) == ["Night"]
  choose(tab, "Release", "Night")
  expect held(tab) == [] and held(other) == []
  tab.click("Undo")
  expect held(tab) == ["Night"]
  tab.click("Undo")
  expect held(tab) == ["moon"]
  tab.click("Undo")
  expect held(tab) == []
}
