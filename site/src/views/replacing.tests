import test_tabs { BrowserTab, css, open_tab, role, wait }
import ../helpers { choose, ids, labels, messages, open_with, picked, rename, waiting_for }

with test_tabs

fn marked(tab: BrowserTab) -> List<Text> { tab.texts(css(".tile:has(.risk)")) }

test "Replace gives a pick the next icon that's clicked, unless that's in the tray" {
  set_time_limit(120s)
  tab = open_with("lock file-plus")
  rename(tab, "lock", "Private")
  expect marked(tab).has("unlock") and marked(tab).has("file-minus")
  choose(tab, "Replace", "Private")
  expect not marked(tab).has("unlock") and marked(tab).has("file-minus")
  for name in ["file-plus", "lock"] {
    tab.click("Pick {name}")
    expect messages(tab) == ["{name} is already in the tray. Choose another icon."]
    expect picked(tab) == "lock file-plus" and waiting_for(tab) == "Private"
  }

  tab.type("Search", "eye")
  tab.click("Pick eye")
  expect picked(tab) == "eye file-plus" and ids(tab) == "private file-plus"
  tab.click("Pick eye-solid")
  expect picked(tab) == "eye file-plus eye-solid"
  tab.click("Undo")
  tab.click("Undo")
  expect picked(tab) == "lock file-plus" and labels(tab) == ["Private", "file-plus"]
}

test "a sketch can find the replacement, which may clash, and the tray's own marks stay" {
  set_time_limit(120s)
  tab = open_with("sun lock")
  choose(tab, "Replace", "sun")
  tab.click("Pick unlock")
  choose(tab, "Replace", "lock")
  expect tab.count(css(".pick.clashing")) == 2 and tab.count(css(".clash")) == 1
  tab.click("Sketch a house")
  tab.click(css("#results li:first-child .tile"))
  expect picked(tab) == "unlock home" and labels(tab) == ["sun", "lock"]
}

test "a double click replaces a pick, and doesn't go on to remove it" {
  set_time_limit(120s)
  tab = open_with("sun")
  choose(tab, "Replace", "sun")
  tab.double_click("Pick home")
  expect picked(tab) == "home" and labels(tab) == ["sun"]
}

test "Cancel or Escape ends Replace, but not an Escape that's meant for something else" {
  set_time_limit(120s)
  tab = open_with("sun")
  choose(tab, "Replace", "sun")
  expect tab.is_focused("Search")
  tab.type("Search", "ho")
  tab.press("escape")
  expect not tab.is_visible(css(".completions"))
  for opener in ["Change sun", "Export SVG"] {
    tab.click(opener)
    tab.press("escape")
  }

  choose(tab, "Rename", "sun")
  tab.press("escape")
  expect waiting_for(tab) == "sun"
  place = each("Search", "Pick home", "Cancel")
  if place == "Cancel" { tab.click(place) } else { tab.press_in(place, "escape") }
  expect waiting_for(tab) is none and tab.is_focused("Change sun")
  tab.click("Pick home")
  expect picked(tab) == "sun home"
}

test "Replace ends for good once its pick is held or removed, in either tab" {
  set_time_limit(120s)
  tab = open_with("sun moon")
  actor = if each(false, true) { open_tab("/") } else { tab }
  choose(tab, "Replace", "sun")
  choose(actor, "Hold", "sun")
  expect waiting_for(tab) is none
  tab.click("Change sun")
  expect tab.is_disabled(role(:menuitem, "Replace"))
  tab.click(role(:menuitem, "Release"))
  expect waiting_for(tab) is none
  choose(tab, "Replace", "sun")
  expect waiting_for(tab) == "sun"
  actor.click("Remove sun")
  actor.click("Undo")
  expect picked(tab) == "sun moon" and waiting_for(tab) is none
}

test "Replace follows its pick, even if another takes over its old icon and label" {
  set_time_limit(120s)
  tab = open_with("file-plus file-minus")
  choose(tab, "Replace", "file-minus")
  other = open_tab("/")
  rename(other, "file-minus", "Remove page")
  other.click("Fix all")
  other.click("Pick file-minus")
  expect waiting_for(tab) == "Remove page"
  tab.click("Pick home")
  expect picked(tab) == "file-plus home file-minus"
  expect labels(tab) == ["file-plus", "Remove page", "file-minus"]
}

test "one Escape ends Replace even while a tile's tooltip shows" {
  set_time_limit(120s)
  tab = open_with("sun")
  choose(tab, "Replace", "sun")
  tab.type("Search", "home")
  tab.hover("Pick home")
  wait(1s)
  expect tab.is_visible(role(:tooltip))
  tab.press("escape")
  expect waiting_for(tab) is none
}
