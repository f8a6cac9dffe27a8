import test_tabs { css, open_tab }
import ./views/helpers { open_with, picked }

with test_tabs

test "the shortcuts do what their list says" {
  tab = open_with("sun moon")
  tab.press("ctrl+z")
  expect picked(tab) == "sun"
  tab.press("ctrl+shift+z")
  expect picked(tab) == "sun moon"
  tab.press("t")
  expect tab.is_focused(css("#tray"))
  tab.press("e")
  expect tab.is_visible("Export 2 icons")
  tab.press("escape")
  tab.press("/")
  expect tab.is_focused("Search") and tab.value("Search") == ""
}

test "E opens no export for an empty tray, or while a search is typed" {
  tab = open_with("")
  tab.press("e")
  tab.click("Pick sun")
  tab.type("Search", "tree")
  expect tab.count(css("dialog")) == 0 and tab.value("Search") == "tree"
}

test "the page fits a phone, where a bar sums up the tray and leads to it" {
  tab = open_tab("/")
  tab.resize(360, 740)
  expect not tab.overflows_horizontally(css("html"))
  expect tab.bounding_box(css(".to-tray")).y < 740.0
  tab.click("Tray: 8 icons, 3 pairs alike")
  expect tab.bounding_box(css("#tray")).y < 100.0
}

test "the page survives being used at random" {
  set_time_limit(180s)
  open_tab("/").run_random_steps(40)
}
