import test_tabs { BrowserTab, css, open_tab }

// Opens the page with these icons in the tray. Their names are separated by spaces.
pub fn open_with(names: Str) -> BrowserTab {
  tab = open_tab("/")
  tab.click("Empty the tray")
  for name in names.words() { tab.click("Pick {name}") }

  tab
}

pub fn picked(tab: BrowserTab) -> Text { tab.texts(css(".pick")).join(" ") }

// Saves a tray as another tab would while this one is frozen, and so misses the news.
pub fn save_unheard(tab: BrowserTab, names: Str) {
  tab.store(:local, "tray", `{"names":["` + names.replace(" ", `","`) + `"]}`, is_heard: false)
}
