// What has to fit, or stay in view, on a laptop and on a phone.
import test_tabs { BrowserTab, css, open_tab, wait }
import ../helpers {
  held, messages, open_on_phone, open_with, phone_height, phone_width, picked, rename,
}

with test_tabs

fn is_on_screen(tab: BrowserTab, target: Str, height: F64) -> Bool {
  box = tab.bounding_box(target)
  box.y >= 0.0 and box.y + box.height <= height
}

fn is_left_of_tray(tab: BrowserTab, target: Str) -> Bool {
  box = tab.bounding_box(target)
  box.x >= 0.0 and box.x + box.width <= tab.bounding_box(css("#tray")).x
}

test "the sample's verdict shows without scrolling on a laptop" {
  tab = open_tab("/")
  tab.resize(1280, 800)
  expect is_on_screen(tab, css(".verdict"), 800.0)
  tab.click("Fix all")
  expect is_on_screen(tab, css(".verdict"), 800.0) and is_on_screen(tab, css(".swaps"), 800.0)
  tab.click("Undo")
  tab.click("All solid")
  expect is_on_screen(tab, css(".verdict"), 800.0)
}

test "no message covers a tray that's beside the gallery" {
  set_time_limit(120s)
  tab = open_with("lock unlock")
  tab.click("Fix all")
  expect messages(tab).size == 1
  for width in [992, 1199, 1280, 1920] {
    tab.resize(width, 800)
    expect is_left_of_tray(tab, css(".toasts")) and is_on_screen(tab, css(".toasts"), 800.0)
  }
}

test "on a laptop, the notice of a failed save covers neither the tray nor a message" {
  set_time_limit(120s)
  tab = open_tab("/")
  tab.resize(1280, 800)
  tab.set_storage_full(true)
  tab.click("All solid")
  notice = css("[popover]", showing: "couldn't be saved")
  expect is_left_of_tray(tab, notice)
  expect is_on_screen(tab, css(".toast"), tab.bounding_box(notice).y)
}

test "the page fits a phone, where a bar sums up the tray and leads to it" {
  tab = open_tab("/")
  tab.resize(phone_width, phone_height)
  expect not tab.overflows_horizontally(css("html"))
  expect tab.bounding_box(css(".to-tray")).y < F64(phone_height)
  tab.click("Tray: 8 icons, 3 pairs alike")
  expect tab.bounding_box(css("#tray")).y < 100.0
}

// A tap that comes at once, in the same place as the last, would count as a double press.
fn tap_in_turn(tab: BrowserTab, targets: [Text]) {
  for target in targets {
    tab.tap(target)
    wait(1s)
  }
}

test "on a phone, renaming and replacing bring what they need into view" {
  set_time_limit(120s)
  tab = open_on_phone()
  widest = "W".repeat(40)
  tap_in_turn(tab, ["Change clock", "Rename"])
  tab.type("Label for clock", "{widest}W")
  expect is_on_screen(tab, css(".pick form"), F64(phone_height))
  tab.type("Label for clock", widest)
  tap_in_turn(tab, ["Accept the label", "Change {widest}", "Replace"])
  expect is_on_screen(tab, css(".replacing"), F64(phone_height))
    and not tab.overflows_horizontally(css("html"))
  tab.tap("Pick user")
  expect is_on_screen(tab, "Change {widest}", F64(phone_height)) and picked(tab).ends_with(" user")
  tap_in_turn(tab, ["Change {widest}", "Hold", "Fix all"])
  expect tab.count(css(".swaps li")) == 2
  expect held(tab) == [widest] and not tab.overflows_horizontally(css("html"))
}

test "on a phone, a tap switches the style, and a message with long labels fits" {
  set_time_limit(120s)
  tab = open_on_phone()
  widest = "W".repeat(40)
  tap_in_turn(tab, ["Pick plus", "Change plus", "Rename"])
  tab.type("Label for plus", widest)
  tap_in_turn(tab, ["Accept the label", "All solid"])
  expect messages(tab) == ["8 icons changed. 1 is still outline: {widest}."]
  box = tab.bounding_box(css(".toast"))
  expect box.x >= 0.0
    and box.x + box.width <= F64(phone_width)
    and is_on_screen(tab, css(".toast"), F64(phone_height))
  expect not tab.overflows_horizontally(css(".toast"))
    and not tab.overflows_horizontally(css("html"))
  tab.tap("All outline")
  expect picked(tab).ends_with(" clock plus")
}

test "the Sprite's advice fits a phone, even with the widest id" {
  set_time_limit(120s)
  tab = open_with("lock")
  rename(tab, "lock", "m".repeat(40))
  tab.resize(phone_width, phone_height)
  tab.click("Export SVG")
  tab.click("Sprite")
  expect not tab.overflows_horizontally(css(".advice"))
}
