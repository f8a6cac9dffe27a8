// README.md's example, the shortcuts, and using the page by the keys alone or at random.
import test_tabs { css, open_tab }
import ./helpers { held, ids, labels, messages, open_with, picked, rename, verdict }

with test_tabs

test "a first visit's look-alikes are fixed, and exported in order under their labels" {
  set_time_limit(120s)
  tab = open_tab("/")
  expect verdict(tab) == "3 pairs look alike at 16 px"
  tab.click("Fix all")
  expect messages(tab) == ["Swapped 3 icons."] and verdict(tab) == "No look-alikes at 16 px"
  rename(tab, "magnifier", "Find")
  expect ids(tab) == "file-plus file-minus folder cloud-up cloud-down find circle-info clock"
}

test "T goes to the tray, E exports, and / goes to the search" {
  tab = open_with("sun moon")
  tab.press("t")
  expect tab.is_focused(css("#tray"))
  tab.press("e")
  expect tab.is_visible("Export 2 icons")
  tab.press("escape")
  tab.press("/")
  expect tab.is_focused("Search") and tab.value("Search") == ""
}

test "E opens no export for an empty tray, or while a search is typed" {
  tab = open_with("")
  tab.press("e")
  tab.click("Pick sun")
  tab.type("Search", "tree")
  expect tab.count(css("dialog")) == 0 and tab.value("Search") == "tree"
}

test "a pick can be renamed, replaced and held by the keys alone" {
  set_time_limit(120s)
  tab = open_with("sun")
  tab.focus("Change sun")
  for pressed in "enter enter g o enter enter end enter h o m e".words() { tab.press(pressed) }

  expect labels(tab) == ["go"] and tab.value("Search") == "home"
  for pressed in "tab enter enter down enter".words() { tab.press(pressed) }

  expect picked(tab) == "home" and held(tab) == ["go"]
}

test "the page survives being used at random" {
  set_time_limit(180s)
  open_tab("/").run_random_steps(40)
}
