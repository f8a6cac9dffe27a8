import test_tabs { BrowserTab, css, open_tab, wait }
import ./helpers {
  choose, held, labels, messages, open_on_phone, open_showing, open_with, phone_height, phone_width,
  picked, rename,
}

with test_tabs

test "the shortcuts do what their list says" {
  tab = open_with("sun moon")
  tab.click("Keyboard shortcuts")
  expect tab.is_visible("Undo in the sketch or the tray, whichever you changed last")
    and tab.is_visible("Redo in the same one")
  tab.press("ctrl+z")
  expect picked(tab) == "sun"
  tab.press("ctrl+shift+z")
  expect picked(tab) == "sun moon"
  tab.press("t")
  expect tab.is_focused(css("#tray"))
  tab.press("e")
  expect tab.is_visible("Export 2 icons")
  tab.press("escape")
  tab.press("/")
  expect tab.is_focused("Search") and tab.value("Search") == ""
}

test "E opens no export for an empty tray, or while a search is typed" {
  tab = open_with("")
  tab.press("e")
  tab.click("Pick sun")
  tab.type("Search", "tree")
  expect tab.count(css("dialog")) == 0 and tab.value("Search") == "tree"
}

test "the page fits a phone, where a bar sums up the tray and leads to it" {
  tab = open_tab("/")
  tab.resize(phone_width, phone_height)
  expect not tab.overflows_horizontally(css("html"))
  expect tab.bounding_box(css(".to-tray")).y < F64(phone_height)
  tab.click("Tray: 8 icons, 3 pairs alike")
  expect tab.bounding_box(css("#tray")).y < 100.0
}

fn is_on_screen(tab: BrowserTab, target: Str, height: F64) -> Bool {
  box = tab.bounding_box(target)
  box.y >= 0.0 and box.y + box.height <= height
}

test "the sample's verdict shows without scrolling on a laptop" {
  tab = open_tab("/")
  tab.resize(1280, 800)
  expect is_on_screen(tab, css(".verdict"), 800.0)
  tab.click("Fix all")
  expect is_on_screen(tab, css(".verdict"), 800.0) and is_on_screen(tab, css(".swaps"), 800.0)
  tab.click("Undo")
  tab.click("All solid")
  expect is_on_screen(tab, css(".verdict"), 800.0)
}

fn is_left_of_tray(tab: BrowserTab, target: Str) -> Bool {
  box = tab.bounding_box(target)
  box.x >= 0.0 and box.x + box.width <= tab.bounding_box(css("#tray")).x
}

// Each of these brings a message, and leaves the tray as it is.
type Cause = style_switch | fix_all | gallery_click | replace

fn bring_message(tab: BrowserTab, cause: Cause) {
  match cause {
    :style_switch => tab.click("All outline")
    :fix_all => tab.click("Fix all")
    :gallery_click => tab.click("Pick lock")
    :replace => {
      choose(tab, "Replace", "clock")
      tab.click("Pick lock")
      tab.click("Cancel")
    }
  }
}

// Fix all leaves lock and unlock, at any size and strictness.
fn open_with_held_lock() -> BrowserTab {
  tab = open_showing("unlock")
  tab.click("Pick unlock")
  tab.type("Search", "password")
  for control in ["Fix all", "Pick lock"] { tab.click(control) }

  choose(tab, "Hold", "lock")
  tab
}

test "any message takes the place of any other, and goes by itself after five seconds" {
  set_time_limit(180s)
  tab = open_with_held_lock()
  for earlier in Cause.all {
    for later in Cause.all {
      bring_message(tab, earlier)
      before = messages(tab)
      bring_message(tab, later)
      expect messages(tab).size == 1 and (messages(tab) == before) == (earlier == later)
    }
  }

  wait(4s)
  tab.click("Fix all")
  tab.click("Sketch a house")
  wait(4s)
  expect messages(tab).size == 1
  wait(2s)
  expect messages(tab) == []
}

test "any message goes at any change to the tray, size or strictness, in either tab" {
  set_time_limit(300s)
  tab = open_with_held_lock()
  actor = if each(false, true) { open_showing("password") } else { tab }
  changes = [
    "Pick key", "Undo", "Redo", "Remove key", "rename", "hold", "12 px", "strictness", "16 px",
    "Swap unlock for unlock-solid", "Undo", "Empty the tray",
  ]

  for index, change in changes {
    bring_message(tab, Cause.all[index % Cause.all.size])
    if index == 0 { actor.click("16 px") }
    expect (change, messages(tab).size) == (change, 1)
    match change {
      "rename" => rename(actor, "folder", "Open")
      "hold" => choose(actor, "Hold", "Open")
      "strictness" => actor.type("Strictness", "Strict: from 70% alike")
      else => actor.click(change)
    }

    expect (change, messages(tab)) == (change, [])
  }
}

test "a message shows only its words and a way to dismiss it, even to someone using the keys" {
  tab = open_tab("/")
  tab.press_in("All solid", "enter")
  expect tab.texts(css(".toast > *")) == ["8 icons changed.", "×"]
  tab.click("Dismiss")
  expect messages(tab) == []
}

test "no message covers a tray that's beside the gallery" {
  set_time_limit(120s)
  tab = open_with("lock unlock")
  tab.click("Fix all")
  expect messages(tab).size == 1
  for width in [992, 1199, 1280, 1920] {
    tab.resize(width, 800)
    expect is_left_of_tray(tab, css(".toasts")) and is_on_screen(tab, css(".toasts"), 800.0)
  }
}

test "on a laptop, the notice of a failed save covers neither the tray nor a message" {
  set_time_limit(120s)
  tab = open_tab("/")
  tab.resize(1280, 800)
  tab.set_storage_full(true)
  tab.click("All solid")
  notice = css("[popover]", showing: "couldn't be saved")
  expect is_left_of_tray(tab, notice)
  expect is_on_screen(tab, css(".toast"), tab.bounding_box(notice).y)
}

test "a pick can be renamed, replaced and held by the keys alone" {
  set_time_limit(120s)
  tab = open_with("sun")
  tab.focus("Change sun")
  for pressed in "enter enter g o enter enter end enter h o m e".words() { tab.press(pressed) }

  expect labels(tab) == ["go"] and tab.value("Search") == "home"
  for pressed in "tab enter enter down enter".words() { tab.press(pressed) }

  expect picked(tab) == "home" and held(tab) == ["go"]
}

// A tap that comes at once, in the same place as the last, would count as a double press.
fn tap_in_turn(tab: BrowserTab, targets: [Text]) {
  for target in targets {
    tab.tap(target)
    wait(1s)
  }
}

test "on a phone, renaming and replacing bring what they need into view" {
  set_time_limit(120s)
  tab = open_on_phone()
  widest = "W".repeat(40)
  tap_in_turn(tab, ["Change clock", "Rename"])
  tab.type("Label for clock", "{widest}W")
  expect is_on_screen(tab, css(".pick form"), F64(phone_height))
  tab.type("Label for clock", widest)
  tap_in_turn(tab, ["Accept the label", "Change {widest}", "Replace"])
  expect is_on_screen(tab, css(".replacing"), F64(phone_height))
    and not tab.overflows_horizontally(css("html"))
  tab.tap("Pick user")
  expect is_on_screen(tab, "Change {widest}", F64(phone_height)) and picked(tab).ends_with(" user")
  tap_in_turn(tab, ["Change {widest}", "Hold", "Fix all"])
  expect tab.count(css(".swaps li")) == 2
  expect held(tab) == [widest] and not tab.overflows_horizontally(css("html"))
}

test "on a phone, a tap switches the style, and a message with long labels fits" {
  set_time_limit(120s)
  tab = open_on_phone()
  widest = "W".repeat(40)
  tap_in_turn(tab, ["Pick plus", "Change plus", "Rename"])
  tab.type("Label for plus", widest)
  tap_in_turn(tab, ["Accept the label", "All solid"])
  expect messages(tab) == ["8 icons changed. 1 is still outline: {widest}."]
  box = tab.bounding_box(css(".toast"))
  expect box.x >= 0.0
    and box.x + box.width <= F64(phone_width)
    and is_on_screen(tab, css(".toast"), F64(phone_height))
  expect not tab.overflows_horizontally(css(".toast"))
    and not tab.overflows_horizontally(css("html"))
  tab.tap("All outline")
  expect picked(tab).ends_with(" clock plus")
}

test "the page survives being used at random" {
  set_time_limit(180s)
  open_tab("/").run_random_steps(40)
}
