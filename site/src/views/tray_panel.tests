import test_tabs { BrowserTab, css, open_tab }
import ./helpers { held, labels, open_with, pick_unheard, picked, sample }

with test_tabs

test "icons join the tray in the order they're picked, and leave by either button" {
  tab = open_with("sun home moon")
  expect picked(tab) == "sun home moon" and tab.attribute("Pick sun", "aria-pressed") == "true"
  tab.click("Pick home")
  tab.click("Remove sun")
  expect picked(tab) == "moon" and tab.attribute("Pick sun", "aria-pressed") == "false"
}

test "the preview draws the picks at the chosen size, which a reload keeps" {
  tab = open_with("minus")
  expect tab.bounding_box(css(".on-light svg")).width == 16.0
  tab.click("24 px")
  tab.reload()
  expect tab.bounding_box(css(".on-dark svg")).width == 24.0
  expect tab.attribute(css(".on-dark path"), "d") == "M5 12L19 12"
}

test "the preview is in the tray's order" {
  tab = open_with("minus sun home")
  expect tab.count(css(".on-light svg")) == 3
  expect tab.attribute(css(".on-light svg:first-child path"), "d") == "M5 12L19 12"
}

test "a pick can be dragged to another place" {
  tab = open_with("sun home moon")
  tab.drag(css(".pick", text: "moon"), css(".picks li", text: "sun"))
  expect picked(tab) == "moon sun home"
}

test "emptying the tray can be undone and redone, and it stays empty after a reload" {
  tab = open_with("sun moon")
  tab.click("Empty the tray")
  tab.click("Undo")
  expect picked(tab) == "sun moon"
  tab.click("Redo")
  tab.reload()
  expect picked(tab) == ""
  tab.click("Load a sample toolbar")
  expect tab.count(css(".pick")) == 8
}

test "two tabs share a tray, and Undo can't erase the other's pick" {
  first = open_with("sun")
  second = open_tab("/")
  second.click("Pick moon")
  expect picked(first) == "sun moon" and first.is_disabled("Undo")
  first.click("Pick home")
  expect picked(second) == "sun moon home"
}

test "a saved name that the catalog lacks is passed over" {
  tab = open_tab("/")
  tab.store(:local, "tray", `{"names":["moon","comet","sun"]}`)
  expect picked(tab) == "moon sun"
}

test "neither Undo nor Redo erases another tab's pick that this one hadn't heard of" {
  tab = open_with("sun home")
  tab.click("Undo")
  pick_unheard(tab, "moon")
  tab.press(each("ctrl+z", "ctrl+shift+z"))
  expect picked(tab) == "sun moon"
}

test "undoing an emptied tray brings back a pick that this tab hadn't heard of" {
  tab = open_with("sun")
  pick_unheard(tab, "moon")
  tab.click("Empty the tray")
  tab.click("Undo")
  expect picked(tab) == "sun moon"
}

test "every change starts from what another tab saved, even if this one hadn't heard" {
  set_time_limit(120s)
  (shown, missed, control) = each(
    ("file-plus file-minus", "moon", "Pick sun"),
    ("file-plus file-minus", "moon", "Remove file-plus"),
    ("file-plus file-minus", "moon", "Swap file-plus for file-plus-solid"),
    ("file-plus file-minus", "moon", "Fix all"),
    ("file-plus file-minus", "moon", "All solid"),
    ("file-plus file-minus", "moon", "Empty the tray"),
    ("", "file-plus file-minus moon", "Load a sample toolbar"),
  )
  tab = open_with(shown)
  pick_unheard(tab, missed)
  tab.store(:local, "settings", `{"size":"tiny","strictness":"strict"}`, is_heard: false)
  tab.click(control)
  expect picked(tab) != "file-plus file-minus moon"
  tab.click("Undo")
  expect picked(tab) == "file-plus file-minus moon"
  expect tab.attribute("12 px", "aria-pressed") == "true" and tab.value("Strictness") == "strict"
}

const notice = "Your saved tray couldn't be read. This is the sample."

fn open_with_saved(text: Str) -> BrowserTab {
  tab = open_tab("/")
  tab.store(:local, "tray", text, is_heard: false)
  tab.reload()
  tab
}

test "a notice says that the saved tray couldn't be read, until the tray is changed" {
  tab = open_with_saved(`{oops`)
  expect picked(tab) == sample and tab.is_visible(notice)
  tab.reload()
  expect picked(tab) == sample and tab.is_visible(notice)
  tab.click("Pick home")
  expect not tab.is_visible(notice)
  tab.reload()
  expect picked(tab) == "{sample} home" and not tab.is_visible(notice)
}

test "the notice shows just when the sample stands in for a saved tray" {
  set_time_limit(120s)
  tab = open_tab("/")
  expect not tab.is_visible(notice)
  for text in [
    "",
    "null",
    "[]",
    `{}`,
    `{"names":["sun"`,
    `{"names":[1]}`,
    `{"names":["sun","sun"]}`,
  ] {
    tab.store(:local, "tray", `{"names":["sun","comet"]}`)
    expect picked(tab) == "sun" and not tab.is_visible(notice)
    tab.store(:local, "tray", text)
    expect picked(tab) == "sun" and not tab.is_visible(notice)
    tab.reload()
    expect picked(tab) == sample and tab.is_visible(notice)
  }
}

test "the notice outlasts whatever leaves the tray alone, and goes at any change to it" {
  set_time_limit(120s)
  tab = open_with_saved(`{oops`)
  tab.click("12 px")
  tab.press("ctrl+z")
  expect tab.is_visible(notice)
  tab.click(each("Remove clock", "Swap file-plus for plus", "Fix all", "Empty the tray"))
  expect not tab.is_visible(notice)
  tab.click("Undo")
  expect picked(tab) == sample and not tab.is_visible(notice)
}

test "the notice goes even if the change can't be saved" {
  tab = open_with_saved(`{oops`)
  tab.set_storage_full(true)
  tab.click("Pick home")
  expect picked(tab) == "{sample} home" and not tab.is_visible(notice)
  tab.click("12 px")
  expect picked(tab) == "{sample} home" and not tab.is_visible(notice)
}

test "a tray from before there were labels opens whole, and one with bad labels doesn't" {
  set_time_limit(120s)
  tab = open_with_saved(`{"names":["home","lock","unlock"]}`)
  expect labels(tab) == ["home", "lock", "unlock"]
    and held(tab) == []
    and not tab.is_visible(notice)
  saved = `{"names":["home","lock"],"details":[{"token":"a","label":"Open"},{"token":"b","label":"Shut"}]}`
  expect labels(open_with_saved(saved)) == ["Open", "Shut"]
  spoiled = open_with_saved(saved.replace("Shut", "open!"))
  expect picked(spoiled) == sample and spoiled.is_visible(notice)
}
