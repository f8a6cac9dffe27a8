import test_tabs { css, open_tab }
import ../helpers {
  choose, exported, ids, labels, messages, open_with, percents, picked, rename, sample,
}

with test_tabs

test "the sample goes solid under the same ids, and comes back" {
  set_time_limit(120s)
  tab = open_tab("/")
  tab.click("All solid")
  expect picked(tab)
    == "file-plus-solid file-minus-solid folder-solid cloud-up-solid "
      + "cloud-down-solid magnifier-solid circle-info-solid clock-solid"
  expect messages(tab) == ["8 icons changed."] and percents(tab) == ["95%", "95%", "94%"]
  expect ids(tab) == sample
  folder = exported(tab, "Sprite").lines()[3]
  expect folder.contains(`id="icon-folder"`) and folder.contains(`fill="currentColor"`)
  tab.click("All outline")
  expect picked(tab) == sample and labels(tab).join(" ") == sample
  expect not exported(tab, "Sprite").lines()[3].contains(`fill="currentColor"`)
}

test "picks with no twin are named by their labels, and one Undo takes the switch back" {
  set_time_limit(120s)
  tab = open_with("home plus trash-solid undo")
  rename(tab, "plus", "Add")
  tab.click("All solid")
  expect picked(tab) == "home-solid plus trash-solid undo"
  expect messages(tab) == ["1 icon changed. 2 are still outline: Add and undo."]
  tab.click("Undo")
  expect picked(tab) == "home plus trash-solid undo"
  expect labels(tab) == ["home", "Add", "trash-solid", "undo"]
}

test "All outline keeps the ids that solid picks began with, and a reload keeps both" {
  set_time_limit(120s)
  tab = open_with("home-solid bell trash-solid")
  tab.click("All outline")
  expect messages(tab) == ["2 icons changed."]
  expect picked(tab) == "home bell trash" and ids(tab) == "home-solid bell trash-solid"
  tab.reload()
  expect picked(tab) == "home bell trash" and ids(tab) == "home-solid bell trash-solid"
}

test "a press that changes nothing names the first three that are left, and adds no step" {
  set_time_limit(120s)
  tab = open_with("plus minus undo redo file-plus-badge")
  tab.click("All solid")
  expect messages(tab) == ["No icon changed. 5 are still outline, including plus, minus and undo."]
  tab.click("Undo")
  expect picked(tab) == "plus minus undo redo"
  tab.click("Remove minus")
  tab.click("All solid")
  expect messages(tab) == ["No icon changed. 3 are still outline: plus, undo and redo."]
  tab.click("All outline")
  expect messages(tab) == ["No icon changed."]
}

test "twins that look alike are switched all the same, and flagged" {
  tab = open_with("mail card")
  expect percents(tab) == []
  tab.click("All solid")
  expect picked(tab) == "mail-solid card-solid" and percents(tab) == ["85%"]
}

test "a held pick stays, and so does one whose twin is in the tray" {
  set_time_limit(120s)
  tab = open_with("sun-solid home home-solid moon-solid")
  choose(tab, "Hold", "sun-solid")
  tab.click("All outline")
  expect picked(tab) == "sun-solid home home-solid moon"
  expect messages(tab) == ["1 icon changed. 2 are still solid: sun-solid and home-solid."]
  tab.click("All solid")
  expect picked(tab) == "sun-solid home home-solid moon-solid"
  expect messages(tab) == ["1 icon changed. 1 is still outline: home."]
}

test "Replace outlasts a switch, and Fix all's list outlasts only one that changes nothing" {
  set_time_limit(120s)
  tab = open_with("file-plus file-minus")
  tab.click("Fix all")
  choose(tab, "Replace", "file-plus")
  tab.click("All outline")
  expect tab.count(css(".swaps li")) == 1
  tab.click("All solid")
  expect tab.count(css(".swaps li")) == 0
  tab.click("Pick home")
  expect picked(tab) == "home file-minus-badge"
}

test "the buttons show just while the tray has picks, and work by the keys" {
  tab = open_with("")
  expect not tab.is_visible("All solid") and not tab.is_visible("All outline")
  tab.click("Pick sun")
  tab.focus("Squint")
  for pressed in "tab enter".words() { tab.press(pressed) }

  expect picked(tab) == "sun-solid" and tab.is_focused("All solid")
  for pressed in "tab space".words() { tab.press(pressed) }

  expect picked(tab) == "sun" and tab.is_focused("All outline")
}
