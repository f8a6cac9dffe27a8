import test_tabs { css, open_tab }
import ./views/helpers { open_with, picked }

with test_tabs

test "the shortcuts do what their list says" {
  tab = open_with("sun moon")
  tab.press("ctrl+z")
  expect picked(tab) == "sun"
  tab.press("ctrl+shift+z")
  expect picked(tab) == "sun moon"
  tab.press("t")
  expect tab.is_focused(css("#tray"))
  tab.press("e")
  expect tab.is_visible("Export 2 icons")
  tab.press("escape")
  tab.press("/")
  expect tab.is_focused("Search") and tab.value("Search") == ""
}

test "E opens no export for an empty tray, or while a search is typed" {
  tab = open_with("")
  tab.press("e")
  tab.click("Pick sun")
  tab.type("Search", "tree")
  expect tab.count(css("dialog")) == 0 and tab.value("Search") == "tree"
}

test "the page survives being used at random" {
  set_time_limit(180s)
  open_tab("/").run_random_steps(40)
}
