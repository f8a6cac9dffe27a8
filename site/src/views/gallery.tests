import test_tabs { css, open_tab, role, wait }
import ../helpers { choose, held, ids, labels, messages, open_with, picked, rename }

with test_tabs

test "a word finds icons by what they mean" {
  tab = open_tab("/")
  expect tab.texts(css(".found")) == ["398 icons"] and tab.count(css(".tile")) == 398
  tab.type("Search", "settings")
  expect tab.texts(css(".tile")) == ["gear", "wrench", "sliders", "gear-solid", "wrench-solid"]
  expect tab.texts(css(".found")) == ["5 icons"]

  // A whole word has no completions, and an empty list mustn't say that nothing matches.
  expect not tab.is_visible(css(".completions"))
}

test "every word of a search must match" {
  tab = open_tab("/")
  tab.type("Search", "solid home")
  expect tab.texts(css(".tile")) == ["home-solid"]
  for query in ["home outline", "trash can"] {
    tab.type("Search", query)
    expect tab.texts(css(".tile")) == []
  }
}

test "facets narrow the results, and count what each would show" {
  tab = open_tab("/")
  tab.type("Search", "settings")
  tab.click("Outline")
  expect tab.texts(css(".tile")) == ["gear", "wrench", "sliders"]
  expect tab.texts(css(".facets .count"))[..6] == ["3", "2", "1", "2", "0", "0"]
  tab.click("Base shape")
  tab.click("Outline")
  expect tab.texts(css(".tile")) == ["gear", "wrench", "gear-solid", "wrench-solid"]
}

test "a half-typed word can be finished from the list" {
  tab = open_tab("/")
  tab.type("Search", "pref")
  expect tab.is_visible(css(".completions"))
  tab.click(css("[role=option]", text: "preferences"))
  expect tab.value("Search") == "preferences"
}

test "a search that finds nothing offers a way back" {
  tab = open_tab("/")
  tab.click("Solid")
  tab.type("Search", "zebra")
  expect tab.count(css(".tile")) == 0
  tab.click("Show all icons")
  expect tab.count(css(".tile")) == 398
    and tab.value("Search") == ""
    and not tab.is_checked("Solid")
}

test "a tile draws its own icon" {
  tab = open_tab("/")
  tab.type("Search", "chevron-left")
  expect tab.attribute(css(".tile .glyph path"), "d") == "M15 5L8 12L15 19"
}

test "a solid tile is masked by its own cuts" {
  tab = open_tab("/")
  tile = `[aria-label="Pick card-solid"]`
  mask = tab.attribute(css("{tile} mask"), "id") else ""
  expect tab.attribute(css("{tile} mask path"), "d") == "M2 10L22 10"
  expect tab.attribute(css("{tile} path[mask]"), "mask") == "url(#{mask})"
}

test "a click in the gallery leaves a pick that's held or renamed, and says where to remove it" {
  set_time_limit(120s)
  tab = open_with("file home")
  rename(tab, "file", "New")
  choose(tab, "Hold", "New")
  if each(false, true) { tab.double_click("Pick file") } else { tab.click("Pick file") }
  expect labels(tab) == ["New", "home"] and held(tab) == ["New"]
  expect messages(tab) == ["“New” is held, so you can only remove it in the tray."]
  expect ids(tab) == "new home"
  tab.click("Undo")
  tab.click("Pick file")
  expect labels(tab) == ["New", "home"] and held(tab) == []
  expect messages(tab) == ["“New” has a label of its own, so you can only remove it in the tray."]
  tab.click("Pick home")
  expect picked(tab) == "file"
}

test "a click in the gallery leaves a pick that Fix all has swapped" {
  set_time_limit(120s)
  tab = open_tab("/")
  tab.click("Fix all")
  tab.click("Pick file-minus-badge")
  expect picked(tab).starts_with("file-plus file-minus-badge folder ")
  expect ids(tab).starts_with("file-plus file-minus folder ")
}

test "a click in the gallery leaves a pick whose style was switched, until it's switched back" {
  set_time_limit(120s)
  tab = open_with("home bell")
  tab.click("All solid")
  tab.click("Pick home-solid")
  expect picked(tab) == "home-solid bell-solid"
  expect messages(tab) == ["“home” has a label of its own, so you can only remove it in the tray."]
  tab.click("All outline")
  tab.click("Pick home")
  expect picked(tab) == "bell"
}

test "a double click on a tile counts as one click" {
  tab = open_with("sun")
  tab.double_click("Pick bell")
  expect picked(tab) == "sun bell"
  wait(1s)
  tab.double_click("Pick bell")
  expect picked(tab) == "sun"
}

test "a hold alone keeps a pick from a click, and so does a label that differs only in case" {
  set_time_limit(120s)
  tab = open_with("sun moon")
  choose(tab, "Hold", "sun")
  rename(tab, "moon", "Moon")
  for name in ["sun", "moon"] { tab.click("Pick {name}") }

  expect labels(tab) == ["sun", "Moon"]
  choose(tab, "Release", "sun")
  rename(tab, "Moon", "moon")
  for name in ["sun", "moon"] { tab.click("Pick {name}") }

  expect labels(tab) == []
}

test "the gallery warns of a look-alike before it's picked" {
  tab = open_with("lock")
  expect tab.texts(css(".tile:has(.risk)")) == ["unlock"]
  expect tab.attribute("Pick unlock", "data-tip") == "Looks like lock in your tray"
  tab.click("Remove lock")
  expect tab.count(css(".risk")) == 0
}

test "the gallery's warning calls a pick by its label, whatever its icon" {
  set_time_limit(120s)
  tab = open_with("lock home")

  // Otherwise the hover would have to scroll to the tile, and a scroll hides a tooltip.
  tab.type("Search", "unlock")
  rename(tab, "lock", "Private files")
  expect tab.attribute("Pick unlock", "data-tip") == "Looks like Private files in your tray"
  tab.click("All solid")
  expect tab.attribute("Pick unlock-solid", "data-tip") == "Looks like Private files in your tray"
  rename(tab, "Private files", "W".repeat(40))
  tab.hover("Pick unlock-solid")
  wait(1s)
  expect tab.has_text(role(:tooltip), "WWW") and not tab.overflows_horizontally(role(:tooltip))
}
