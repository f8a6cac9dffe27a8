import json
import test_tabs { BrowserTab, css, open_tab, role }
import ../rules/tray { Tray }

// Opens the page with these icons in the tray. Their names are separated by spaces.
pub fn open_with(names: Str) -> BrowserTab {
  tab = open_tab("/")
  tab.click("Empty the tray")
  for name in names.words() { tab.click("Pick {name}") }

  tab
}

// Opens the page with only the outlines that this word finds, which makes each step quick.
pub fn open_showing(word: Str) -> BrowserTab {
  tab = open_tab("/")
  tab.type("Search", word)
  tab.click("Outline")
  tab
}

// The names of the tray's icons.
pub fn picked(tab: BrowserTab) -> Text { tab.texts(css(".pick .caption > :last-child")).join(" ") }

pub fn labels(tab: BrowserTab) -> List<Text> { tab.texts(css(".pick .caption > :first-child")) }

// The labels of the picks that show as held.
pub fn held(tab: BrowserTab) -> List<Text> {
  tab.texts(css(`.pick:has([aria-label="Held"]) .caption > :first-child`))
}

pub fn messages(tab: BrowserTab) -> List<Text> { tab.texts(css(".toast > span")) }

// Chooses an item from the menu of the pick that has this label.
pub fn choose(tab: BrowserTab, item: Str, label: Str) {
  tab.click("Change {label}")
  tab.click(role(:menuitem, item))
}

pub fn rename(tab: BrowserTab, label: Str, typed: Str) {
  choose(tab, "Rename", label)
  tab.type(css(".pick input"), typed)
  tab.press("enter")
}

pub fn saved_tray(tab: BrowserTab) -> Tray {
  json.try_decode<Tray>(tab.stored(:local, "tray") else "") else panic("no tray is saved")
}

// Picks those of these icons that the tray lacks, as another tab would while this one is frozen,
// and so misses the news.
pub fn save_unheard(tab: BrowserTab, names: Str) {
  var saved = saved_tray(tab)
  for name in names.words() { saved.add(name, name) }

  tab.store(:local, "tray", json.encode(saved), is_heard: false)
}

// Opens file-plus and file-minus, and runs `prepare`. Then the tab misses the news that another has
// renamed file-minus to "Remove page", and held it.
pub fn open_missing_a_hold(prepare: fn(BrowserTab)) -> BrowserTab {
  tab = open_with("file-plus file-minus")
  prepare(tab)
  var saved = saved_tray(tab)
  token = copy saved.picks[1].token
  saved.rename(token, "Remove page")
  saved.set_held(token, true)
  tab.store(:local, "tray", json.encode(saved), is_heard: false)
  tab
}

pub fn exported(tab: BrowserTab, format: Str) -> Text {
  tab.click("Export SVG")
  tab.click(format)
  tab.click("Download")
  tab.click("Close")
  (tab.downloads().last() else panic("nothing was downloaded")).text()
}

// An export's ids, each without its "icon-".
pub fn ids_in(svg: Str) -> Text {
  svg.split_text(`id="icon-`).list()[1..].map(rest => rest.cut('"').0).join(" ")
}

// The ids that the tray has in both formats.
pub fn ids(tab: BrowserTab) -> Text {
  in_strip = ids_in(exported(tab, "Strip"))
  expect ids_in(exported(tab, "Sprite")) == in_strip
  in_strip
}
