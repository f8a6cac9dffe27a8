// One message shows at a time, and only while it's true. What each says is tested with its view.
import test_tabs { BrowserTab, css, open_tab, wait }
import ../helpers { choose, messages, open_showing, rename }

with test_tabs

// Each of these brings a message, and leaves the tray as it is.
type Cause = style_switch | fix_all | gallery_click | replace

fn bring_message(tab: BrowserTab, cause: Cause) {
  match cause {
    :style_switch => tab.click("All outline")
    :fix_all => tab.click("Fix all")
    :gallery_click => tab.click("Pick lock")
    :replace => {
      choose(tab, "Replace", "clock")
      tab.click("Pick lock")
      tab.click("Cancel")
    }
  }
}

// Fix all leaves lock and unlock, at any size and strictness.
fn open_with_held_lock() -> BrowserTab {
  tab = open_showing("unlock")
  tab.click("Pick unlock")
  tab.type("Search", "password")
  for control in ["Fix all", "Pick lock"] { tab.click(control) }

  choose(tab, "Hold", "lock")
  tab
}

test "any message takes the place of any other, and goes by itself after five seconds" {
  set_time_limit(180s)
  tab = open_with_held_lock()
  for earlier in Cause.all {
    for later in Cause.all {
      bring_message(tab, earlier)
      before = messages(tab)
      bring_message(tab, later)
      expect messages(tab).size == 1 and (messages(tab) == before) == (earlier == later)
    }
  }

  wait(4s)
  tab.click("Fix all")
  tab.click("Sketch a house")
  wait(4s)
  expect messages(tab).size == 1
  wait(2s)
  expect messages(tab) == []
}

test "any message goes at any change to the tray, size or strictness, in either tab" {
  set_time_limit(300s)
  tab = open_with_held_lock()
  actor = if each(false, true) { open_showing("password") } else { tab }
  changes = [
    "Pick key", "Undo", "Redo", "Remove key", "rename", "hold", "12 px", "strictness", "16 px",
    "Swap unlock for unlock-solid", "Undo", "Empty the tray",
  ]

  for index, change in changes {
    bring_message(tab, Cause.all[index % Cause.all.size])
    if index == 0 { actor.click("16 px") }
    expect (change, messages(tab).size) == (change, 1)
    match change {
      "rename" => rename(actor, "folder", "Open")
      "hold" => choose(actor, "Hold", "Open")
      "strictness" => actor.type("Strictness", "Strict: from 70% alike")
      else => actor.click(change)
    }

    expect (change, messages(tab)) == (change, [])
  }
}

test "only the latest switch's message shows, and Undo takes it away" {
  set_time_limit(120s)
  tab = open_tab("/")
  choose(tab, "Hold", "folder")
  for style in "solid outline solid outline".words() { tab.click("All {style}") }

  expect messages(tab) == ["7 icons changed."]
  tab.click("Undo")
  expect messages(tab) == []
}

test "a message shows only its words and a way to dismiss it, even to someone using the keys" {
  tab = open_tab("/")
  tab.press_in("All solid", "enter")
  expect tab.texts(css(".toast > *")) == ["8 icons changed.", "×"]
  tab.click("Dismiss")
  expect messages(tab) == []
}
