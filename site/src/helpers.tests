// What the page tests share.
import json
import test_tabs { BrowserTab, css, open_blank_tab, open_tab, role }
import ./rules/tray { Tray }

// These are the icons of a first visit.
pub const sample = "file-plus file-minus folder cloud-up cloud-down magnifier circle-info clock"

// Opens the page with these icons in the tray. Their names are separated by spaces.
pub fn open_with(names: Str) -> BrowserTab {
  tab = open_tab("/")
  tab.click("Empty the tray")
  for name in names.words() { tab.click("Pick {name}") }

  tab
}

// Opens the page with only the outlines that this word finds, which makes each step quick.
pub fn open_showing(word: Str) -> BrowserTab {
  tab = open_tab("/")
  tab.type("Search", word)
  tab.click("Outline")
  tab
}

pub const phone_width = 360
pub const phone_height = 740

pub fn open_on_phone() -> BrowserTab {
  tab = open_blank_tab()
  tab.add_touch_screen()
  tab.resize(phone_width, phone_height)
  tab.visit("/")
  tab
}

// The names of the tray's icons.
pub fn picked(tab: BrowserTab) -> Text { tab.texts(css(".pick .caption > :last-child")).join(" ") }

pub fn labels(tab: BrowserTab) -> List<Text> { tab.texts(css(".pick .caption > :first-child")) }

// The labels of the picks that show as held.
pub fn held(tab: BrowserTab) -> List<Text> {
  tab.texts(css(`.pick:has([aria-label="Held"]) .caption > :first-child`))
}

pub fn messages(tab: BrowserTab) -> List<Text> { tab.texts(css(".toast > span")) }

pub fn first_offers(tab: BrowserTab) -> List<Text> {
  tab.texts(css(".clash:first-of-type .half:first-child .offer"))
}

// The label of the pick that Replace is choosing an icon for.
pub fn waiting_for(tab: BrowserTab) -> Text? { tab.texts(css(".replacing b")).first() }

// The rows of Fix all's list.
pub fn listed_swaps(tab: BrowserTab) -> List<Text> {
  tab.texts(css(".swaps :is(b, .named)"))
    .chunks(3)
    .list()
    .map(row => "{row[0]}: {row[1]} to {row[2]}")
}

// Why the label that's being typed is refused.
pub fn refusal(tab: BrowserTab) -> Text { tab.texts(css(".refusal")).join("") }

pub fn verdict(tab: BrowserTab) -> Text { tab.texts(css(".verdict p")).join("") }

// How alike each flagged pair is.
pub fn percents(tab: BrowserTab) -> List<Text> { tab.texts(css(".percent b")) }

// Chooses an item from the menu of the pick that has this label.
pub fn choose(tab: BrowserTab, item: Str, label: Str) {
  tab.click("Change {label}")
  tab.click(role(:menuitem, item))
}

pub fn rename(tab: BrowserTab, label: Str, typed: Str) {
  choose(tab, "Rename", label)
  tab.type(css(".pick input"), typed)
  tab.press("enter")
}

pub fn saved_tray(tab: BrowserTab) -> Tray {
  json.try_decode<Tray>(tab.stored(:local, "tray") else "") else panic("no tray is saved")
}

pub fn exported(tab: BrowserTab, format: Str) -> Text {
  tab.click("Export SVG")
  tab.click(format)
  tab.click("Download")
  tab.click("Close")
  (tab.downloads().last() else panic("nothing was downloaded")).text()
}

// An export's ids, each without its "icon-".
pub fn ids_in(svg: Str) -> Text {
  svg.split_text(`id="icon-`).list()[1..].map(rest => rest.cut('"').0).join(" ")
}

// The ids that the tray has in both formats.
pub fn ids(tab: BrowserTab) -> Text {
  in_strip = ids_in(exported(tab, "Strip"))
  expect ids_in(exported(tab, "Sprite")) == in_strip
  in_strip
}

pub const pad = css("#pad")
pub const tick = [(10.0, 50.0), (36.0, 80.0), (95.0, 18.0)]
pub const zigzag = [(10.0, 10.0), (22.25, 12.25), (12.25, 24.25), (25.25, 27.25), (18.25, 15.25)]

pub fn draw(tab: BrowserTab, points: [(F64, F64)], across: F64 = 0.0, down: F64 = 0.0) {
  for index, (x, y) in points {
    tab.point_at(pad, x + across, y + down)
    if index == 0 { tab.pointer_down() }
  }

  tab.pointer_up()
}

pub fn ink(tab: BrowserTab) -> Text? { tab.attribute(css("#pad path"), "d") }
