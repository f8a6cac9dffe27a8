import test_tabs { css, open_tab }
import ../helpers { choose, held, messages, open_with, picked, rename, saved_tray }

with test_tabs

test "Fix all clears the sample's clashes in one step" {
  tab = open_tab("/")
  before = picked(tab)
  tab.click("Fix all")
  expect messages(tab) == ["Swapped 3 icons."] and tab.count(css(".clash")) == 0
  expect picked(tab)
    == "file-plus file-minus-badge folder cloud-up cloud-down-badge magnifier info clock"
  tab.click("Undo")
  expect picked(tab) == before
}

test "Fix all says how many pairs it couldn't help" {
  // Everything that could stand in for the square or the sidebar is in the tray already.
  tab = open_with("file-plus file-minus square square-solid sidebar sidebar-solid grid grid-solid")
  tab.click("12 px")
  tab.type("Strictness", "Strict: from 70% alike")
  tab.click("Fix all")
  expect tab.texts(css(".clash h3")) == ["square-solid", "sidebar-solid", "square", "sidebar"]
  rest = "2 pairs are left. No swap would help. Try a larger size, or fewer icons."
  expect messages(tab) == ["Swapped 1 icon. {rest}"]
  expect tab.count(css(".clash .none")) == 4
  tab.click("Fix all")
  expect messages(tab) == [rest]
}

test "Fix all says to choose by hand if a pair that it leaves has an alternative" {
  tab = open_with("file-plus file-minus lock unlock")
  tab.click("Fix all")
  expect picked(tab) == "file-plus file-minus-badge lock unlock"
  rest = "1 pair is left. No alternative is exact, so choose one by hand."
  expect messages(tab) == ["Swapped 1 icon. {rest}"]
  tab.click("Fix all")
  expect messages(tab) == [rest]
}

test "Fix all mends a pair that only the strict check flags" {
  tab = open_with("circle-plus square-plus")
  expect tab.count(css(".clash")) == 0
  tab.type("Strictness", "Strict: from 70% alike")
  tab.click("Fix all")
  expect picked(tab) == "circle-plus plus"
}

test "Fix all leaves a saved name that the catalog lacks in its place" {
  tab = open_tab("/")
  tab.store(:local, "tray", `{"names":["file-plus","comet","file-minus"]}`)
  tab.click("Fix all")
  expect saved_tray(tab).names() == ["file-plus", "comet", "file-minus-badge"]
  expect messages(tab) == ["Swapped 1 icon."]
}

test "Fix all leaves a pair alone if every swap would change what an icon says" {
  names = each("user-plus-badge user-minus-badge", "smile frown frown-solid")
  tab = open_with(names)
  tab.reload()
  tab.click("Fix all")
  expect picked(tab) == names and tab.is_disabled("Undo")
}

test "Fix all keeps each pick's style" {
  (before, after) = each(
    ("circle-info clock", "info clock"),
    ("file-plus-solid file-minus-solid", "file-plus-solid file-minus-solid"),
    ("circle-plus-solid circle-minus-solid", "circle-plus-solid diamond-minus-solid"),
  )
  tab = open_with(before)
  tab.click("Fix all")
  expect picked(tab) == after
}

test "Fix all works around held picks, whose cards have Release in place of offers" {
  set_time_limit(120s)
  tab = open_tab("/")
  for label in ["file-minus", "cloud-down", "circle-info"] { choose(tab, "Hold", label) }

  expect tab.count(css(".clash")) == 3
  tab.click("Fix all")
  expect picked(tab)
    == "file-plus-badge file-minus folder cloud-up-badge cloud-down magnifier circle-info clock"
  expect messages(tab)
    == ["Swapped 2 icons. 1 pair is left. Release circle-info, which has an exact alternative."]
  expect tab.texts(css(".half:first-child :is(h3, p, button)"))
    == ["circle-info", "Held, so its icon stays", "Release"]
  expect tab.is_visible("Swap clock for clock-solid")
  tab.reload()
  expect held(tab) == ["file-minus", "cloud-down", "circle-info"]
}

test "Fix all says to release one if both of a pair are held" {
  set_time_limit(120s)
  tab = open_with("file-plus file-minus")
  choose(tab, "Hold", "file-plus")
  choose(tab, "Hold", "file-minus")
  tab.reload()
  tab.click("Fix all")
  expect picked(tab) == "file-plus file-minus" and tab.is_disabled("Undo")
  expect tab.count(css(".swaps")) == 0
  expect messages(tab) == ["1 pair is left. Release file-plus, which has an exact alternative."]
  tab.click("Release file-minus")
  tab.click("Fix all")
  expect picked(tab) == "file-plus file-minus-badge" and tab.count(css(".swaps li")) == 1
}

test "Fix all says to release a held pick that has an exact alternative" {
  set_time_limit(120s)
  tab = open_tab("/")
  choose(tab, "Hold", "circle-info")
  tab.click("Fix all")
  expect messages(tab)
    == ["Swapped 2 icons. 1 pair is left. Release circle-info, which has an exact alternative."]
  tab.click("Release circle-info")
  expect messages(tab) == []
  tab.click("Fix all")
  expect picked(tab).ends_with(" magnifier info clock") and tab.count(css(".clash")) == 0
}

test "Fix all passes over held picks with no exact alternative, and gives the next one's label" {
  set_time_limit(120s)
  tab = open_with("lock unlock")
  for label in ["lock", "unlock"] { choose(tab, "Hold", label) }

  tab.click("Fix all")
  expect messages(tab) == ["1 pair is left. Only held picks have alternatives, so release one."]
  for name in ["clock", "circle-info"] { tab.click("Pick {name}") }

  rename(tab, "circle-info", "About")
  choose(tab, "Hold", "About")
  tab.click("Fix all")
  expect messages(tab) == ["2 pairs are left. Release About, which has an exact alternative."]
}

const faces_and_shapes = "smile frown heart star smile-solid frown-solid heart-solid star-solid"

test "at 24 px, Fix all suggests fewer icons and no larger size" {
  set_time_limit(120s)
  tab = open_with(faces_and_shapes)
  tab.click("24 px")
  tab.click("Fix all")
  expect messages(tab) == ["2 pairs are left. No swap would help. Try fewer icons."]
}

test "Fix all suggests a larger size exactly when the page offers one" {
  set_time_limit(120s)
  tab = open_with(faces_and_shapes)
  sizes = tab.texts(css(".segmented button"))
  for size in sizes {
    tab.click(size)
    tab.click("Fix all")
    [message] = messages(tab) else panic("one message should show")
    expect message.contains("No swap would help.")
    expect (size, message.contains("larger")) == (size, size != sizes.last())
  }
}
