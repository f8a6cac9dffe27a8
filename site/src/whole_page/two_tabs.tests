// Two tabs share one tray, even when one of them has missed the other's change.
import json
import test_tabs { BrowserTab, css, open_tab }
import ../helpers {
  choose, first_offers, held, labels, listed_swaps, messages, open_with, picked, refusal,
  saved_tray, waiting_for,
}
import ../rules/tray { Tray }

with test_tabs

// Changes the saved tray, as another tab would while this one is frozen, and so misses the news.
fn change_unheard(tab: BrowserTab, make_change: fn(edit Tray)) {
  var saved = saved_tray(tab)
  make_change(edit saved)
  tab.store(:local, "tray", json.encode(saved), is_heard: false)
}

// Another tab picks these icons, and this one misses it.
fn pick_unheard(tab: BrowserTab, names: Str) {
  change_unheard(tab, saved => {
    for name in names.words() {
      expect not saved.has_icon(name)
      saved.add(name, name)
    }
  })
}

// Another tab renames the pick that has this icon and holds it, and this one misses both.
fn hold_unheard(tab: BrowserTab, name: Str, label: Str) {
  change_unheard(tab, saved => {
    pick = saved.picks.first_where(pick => pick.name == name) else panic("it isn't picked")
    saved.rename(pick.token, label) catch _ { panic("the label is refused") }
    saved.set_held(pick.token, true)
  })
}

test "two tabs share a tray, and Undo can't erase the other's pick" {
  first = open_with("sun")
  second = open_tab("/")
  second.click("Pick moon")
  expect picked(first) == "sun moon" and first.is_disabled("Undo")
  first.click("Pick home")
  expect picked(second) == "sun moon home"
}

test "every change starts from what another tab saved, even if this one hadn't heard" {
  set_time_limit(120s)
  (shown, missed, control) = each(
    ("file-plus file-minus", "moon", "Pick sun"),
    ("file-plus file-minus", "moon", "Remove file-plus"),
    ("file-plus file-minus", "moon", "Swap file-plus for file-plus-solid"),
    ("file-plus file-minus", "moon", "Fix all"),
    ("file-plus file-minus", "moon", "All solid"),
    ("file-plus file-minus", "moon", "Empty the tray"),
    ("", "file-plus file-minus moon", "Load a sample toolbar"),
  )
  tab = open_with(shown)
  pick_unheard(tab, missed)
  tab.store(:local, "settings", `{"size":"tiny","strictness":"strict"}`, is_heard: false)
  tab.click(control)
  expect picked(tab) != "file-plus file-minus moon"
  tab.click("Undo")
  expect picked(tab) == "file-plus file-minus moon"
  expect tab.attribute("12 px", "aria-pressed") == "true" and tab.value("Strictness") == "strict"
}

test "neither Undo nor Redo erases another tab's pick that this one hadn't heard of" {
  tab = open_with("sun home")
  tab.click("Undo")
  pick_unheard(tab, "moon")
  tab.press(each("ctrl+z", "ctrl+shift+z"))
  expect picked(tab) == "sun moon"
}

test "undoing an emptied tray brings back a pick that this tab hadn't heard of" {
  tab = open_with("sun")
  pick_unheard(tab, "moon")
  tab.click("Empty the tray")
  tab.click("Undo")
  expect picked(tab) == "sun moon"
}

test "a click in the gallery heeds a hold and a label that this tab hadn't heard of" {
  tab = open_with("file-plus file-minus")
  hold_unheard(tab, "file-minus", label: "Remove page")
  tab.click("Pick file-minus")
  expect held(tab) == ["Remove page"]
  expect messages(tab) == ["“Remove page” is held, so you can only remove it in the tray."]
}

test "a label is refused if its id has gone to a pick that this tab hadn't heard of" {
  tab = open_with("sun")
  choose(tab, "Rename", "sun")
  tab.type("Label for sun", "Moon")
  pick_unheard(tab, "moon")
  expect refusal(tab) == ""
  tab.press("enter")
  expect refusal(tab) == "“moon” already has this id."
  tab.reload()
  expect labels(tab) == ["sun", "moon"]
}

test "an offer isn't swapped in if it clashes with a pick that this tab hadn't heard of" {
  tab = open_with("file-plus file-minus")
  pick_unheard(tab, "circle-minus")
  tab.click("Swap file-plus for circle-plus")
  expect picked(tab) == "file-plus file-minus circle-minus"
  expect not first_offers(tab).has("circle-plus")
}

test "an offer isn't swapped in if it clashes at a strictness that this tab hadn't heard of" {
  tab = open_with("file-plus file-minus square-plus")
  tab.store(:local, "settings", `{"strictness":"strict"}`, is_heard: false)
  tab.click("Swap file-plus for circle-plus")
  expect picked(tab) == "file-plus file-minus square-plus"
}

test "Fix all keeps another tab's pick that it hadn't heard of, and steers clear of it" {
  // Without square-plus, it would take square-minus.
  tab = open_with("circle-plus circle-minus minus")
  pick_unheard(tab, "square-plus")
  tab.click("Fix all")
  expect picked(tab) == "circle-plus diamond-minus minus square-plus"
  expect tab.count(css(".clash")) == 0
}

test "neither an offer nor Fix all swaps a pick whose hold this tab hadn't heard of" {
  (control, after) = each(
    ("Swap file-minus for file-minus-badge", "file-plus file-minus"),
    ("Fix all", "file-plus-badge file-minus"),
  )
  tab = open_with("file-plus file-minus")
  hold_unheard(tab, "file-minus", label: "Remove page")
  tab.click(control)
  expect picked(tab) == after and saved_tray(tab).names().join(" ") == after
  expect labels(tab) == ["file-plus", "Remove page"] and held(tab) == ["Remove page"]
}

test "Fix all's list has the swaps that were made, even if this tab had missed a hold" {
  tab = open_with("file-plus file-minus")
  hold_unheard(tab, "file-minus", label: "Remove page")
  tab.click("Fix all")
  expect listed_swaps(tab) == ["file-plus: file-plus to file-plus-badge"]
}

test "Replace changes nothing if its pick was held without this tab's hearing" {
  set_time_limit(120s)
  tab = open_with("file-plus file-minus")
  choose(tab, "Replace", "file-minus")
  hold_unheard(tab, "file-minus", label: "Remove page")
  tab.click("Pick home")
  expect picked(tab) == "file-plus file-minus"
    and saved_tray(tab).names() == ["file-plus", "file-minus"]
  expect held(tab) == ["Remove page"] and waiting_for(tab) is none
  expect messages(tab)
    == ["“file-minus” was held or removed in another tab, so it wasn't replaced."]
}

test "the switch and its counts heed a hold and picks that this tab hadn't heard of" {
  set_time_limit(120s)
  tab = open_with("file-plus file-minus")
  hold_unheard(tab, "file-minus", label: "Remove page")
  pick_unheard(tab, "comet moon plus")
  tab.click("All solid")
  expect saved_tray(tab).names() == ["file-plus-solid", "file-minus", "comet", "moon-solid", "plus"]
  expect held(tab) == ["Remove page"]
  expect messages(tab) == ["2 icons changed. 2 are still outline: Remove page and plus."]
}
