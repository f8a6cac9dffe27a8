import json
import test_tabs { BrowserTab, css, open_blank_tab, open_tab, role }
import ../rules/tray { Tray }

// These are the icons of a first visit.
pub const sample = "file-plus file-minus folder cloud-up cloud-down magnifier circle-info clock"

// Opens the page with these icons in the tray. Their names are separated by spaces.
pub fn open_with(names: Str) -> BrowserTab {
  tab = open_tab("/")
  tab.click("Empty the tray")
  for name in names.words() { tab.click("Pick {name}") }

  tab
}

// Opens the page with only the outlines that this word finds, which makes each step quick.
pub fn open_showing(word: Str) -> BrowserTab {
  tab = open_tab("/")
  tab.type("Search", word)
  tab.click("Outline")
  tab
}

pub const phone_width = 360
pub const phone_height = 740

pub fn open_on_phone() -> BrowserTab {
  tab = open_blank_tab()
  tab.add_touch_screen()
  tab.resize(phone_width, phone_height)
  tab.visit("/")
  tab
}

// The names of the tray's icons.
pub fn picked(tab: BrowserTab) -> Text { tab.texts(css(".pick .caption > :last-child")).join(" ") }

pub fn labels(tab: BrowserTab) -> List<Text> { tab.texts(css(".pick .caption > :first-child")) }

// The labels of the picks that show as held.
pub fn held(tab: BrowserTab) -> List<Text> {
  tab.texts(css(`.pick:has([aria-label="Held"]) .caption > :first-child`))
}

pub fn messages(tab: BrowserTab) -> List<Text> { tab.texts(css(".toast > span")) }

// Chooses an item from the menu of the pick that has this label.
pub fn choose(tab: BrowserTab, item: Str, label: Str) {
  tab.click("Change {label}")
  tab.click(role(:menuitem, item))
}

pub fn rename(tab: BrowserTab, label: Str, typed: Str) {
  choose(tab, "Rename", label)
  tab.type(css(".pick input"), typed)
  tab.press("enter")
}

pub fn saved_tray(tab: BrowserTab) -> Tray {
  json.try_decode<Tray>(tab.stored(:local, "tray") else "") else panic("no tray is saved")
}

// Changes the saved tray, as another tab would while this one is frozen, and so misses the news.
fn change_unheard(tab: BrowserTab, make_change: fn(edit Tray)) {
  var saved = saved_tray(tab)
  make_change(edit saved)
  tab.store(:local, "tray", json.encode(saved), is_heard: false)
}

// Another tab picks these icons, and this one misses it.
pub fn pick_unheard(tab: BrowserTab, names: Str) {
  change_unheard(tab, saved => {
    for name in names.words() {
      expect not saved.has_icon(name)
      saved.add(name, name)
    }
  })
}

// Another tab renames the pick that has this icon and holds it, and this one misses both.
pub fn hold_unheard(tab: BrowserTab, name: Str, label: Str) {
  change_unheard(tab, saved => {
    pick = saved.picks.first_where(pick => pick.name == name) else panic("it isn't picked")
    saved.rename(pick.token, label) catch _ { panic("the label is refused") }
    saved.set_held(pick.token, true)
  })
}

pub fn exported(tab: BrowserTab, format: Str) -> Text {
  tab.click("Export SVG")
  tab.click(format)
  tab.click("Download")
  tab.click("Close")
  (tab.downloads().last() else panic("nothing was downloaded")).text()
}

// An export's ids, each without its "icon-".
pub fn ids_in(svg: Str) -> Text {
  svg.split_text(`id="icon-`).list()[1..].map(rest => rest.cut('"').0).join(" ")
}

// The ids that the tray has in both formats.
pub fn ids(tab: BrowserTab) -> Text {
  in_strip = ids_in(exported(tab, "Strip"))
  expect ids_in(exported(tab, "Sprite")) == in_strip
  in_strip
}
