import test_tabs { css, open_tab }
import ../helpers { choose, ids, labels, open_with, picked, refusal, rename, sample }

with test_tabs

test "the id shows as a label is typed, Escape cancels, and Enter accepts in one step" {
  set_time_limit(120s)
  tab = open_with("file-plus folder")
  choose(tab, "Rename", "folder")
  expect tab.is_focused("Label for folder") and tab.value("Label for folder") == "folder"
  tab.type("Label for folder", "Open it")
  expect tab.texts(css(".id")) == ["icon-open-it"]
  tab.press("escape")
  expect labels(tab) == ["file-plus", "folder"] and tab.is_focused("Change folder")
  rename(tab, "folder", "Open")
  expect labels(tab) == ["file-plus", "Open"] and tab.is_focused("Change Open")
  tab.click("Undo")
  expect labels(tab) == ["file-plus", "folder"]
  tab.click("Redo")
  tab.reload()
  expect picked(tab) == "file-plus folder" and ids(tab) == "file-plus open"
}

test "a bad label is refused with its reason, and adds no step to Undo" {
  set_time_limit(120s)
  tab = open_with("file-plus folder")
  rename(tab, "file-plus", "New file")
  tab.reload()
  for (typed, why) in [
    ("NEW_FILE!", "“New file” already has this id."),
    ("???", "An id needs a letter from A to Z, or a digit from 0 to 9."),
    ("保存", "An id needs a letter from A to Z, or a digit from 0 to 9."),
    ("", "A label can't be empty."),
    ("abcdefghijabcdefghijabcdefghijabcdefghijk", "A label can't be over 40 characters."),
  ] {
    rename(tab, "folder", typed)
    expect refusal(tab) == why and tab.value("Label for folder") == typed
    tab.click("Cancel renaming")
    expect labels(tab) == ["New file", "folder"] and tab.is_disabled("Undo")
  }
}

test "a good label shows as it was typed, and gives its id" {
  set_time_limit(120s)
  tab = open_with("file-plus folder")
  rename(tab, "file-plus", "New file")
  longest = "a".repeat(40)
  rename(tab, "folder", longest)
  expect ids(tab) == "new-file {longest}"
  rename(tab, longest, "  Save as… ")
  expect labels(tab) == ["New file", "Save as…"] and ids(tab) == "new-file save-as"
  rename(tab, "Save as…", `Q&A <b>"x"`)
  rename(tab, "New file", "new FILE")
  expect labels(tab) == ["new FILE", `Q&A <b>"x"`] and ids(tab) == "new-file q-a-b-x"
}

test "keys that are typed in a label set off no shortcut, and don't move the pick" {
  tab = open_with("file-plus folder")
  choose(tab, "Rename", "folder")
  tab.type("Label for folder", "")
  for letter in ["e", "t", "space", "/", "left"] { tab.press(letter) }

  expect tab.is_focused("Label for folder") and tab.count(css("dialog")) == 0
  tab.click("Accept the label")
  expect labels(tab) == ["file-plus", "et /"]
}

test "a new pick steers clear of the labels' ids, and keeps its own once they've gone" {
  set_time_limit(120s)
  tab = open_with("x eraser")
  rename(tab, "x", "Trash")
  rename(tab, "eraser", "trash 2")
  tab.click("Pick trash")
  expect labels(tab) == ["Trash", "trash 2", "trash-3"]
  tab.click("Remove Trash")
  tab.click("Remove trash 2")
  expect ids(tab) == "trash-3"
}

test "dragging across a label's text doesn't move its pick" {
  set_time_limit(120s)
  tab = open_with("sun moon")
  choose(tab, "Rename", "moon")
  tab.drag("Label for moon", css(".picks li", text: "sun"))
  tab.click("Cancel renaming")
  expect picked(tab) == "sun moon"
}

test "a label that's typed but not accepted isn't exported, and its form stays open" {
  set_time_limit(120s)
  tab = open_tab("/")
  choose(tab, "Rename", "folder")
  tab.type("Label for folder", "Open")
  expect ids(tab) == sample
  expect tab.value("Label for folder") == "Open"
}
