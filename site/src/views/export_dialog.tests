import test_tabs { css, open_tab }
import ../helpers { ids, ids_in, open_with, picked, rename }

with test_tabs

test "what's copied is the tray as it stands, after a swap, a removal and a move" {
  set_time_limit(120s)
  tab = open_with("sun file-plus file-minus home moon")
  tab.click("Swap file-plus for plus")
  tab.click("Remove home")
  tab.drag(css(".pick", text: "moon"), css(".picks li", text: "sun"))
  tab.type("Search", "cloud")
  tab.click("Export SVG")
  expect tab.is_visible("Export 4 icons") and tab.count(css(".caution")) == 0
  tab.click(css("dialog button", text: "Copy"))
  expect ids_in(tab.copied() else "") == "moon sun file-plus file-minus"
  expect (tab.copied() else "").lines()[3].ends_with(`><path d="M5 12L19 12M12 5L12 19"/></g>`)
}

test "a download is in the chosen format, and keeps icons that clash" {
  tab = open_with("unlock lock")
  tab.click("Export SVG")
  expect tab.texts(css(".caution")) == ["1 pair still looks alike at 16 px."]
  tab.click("Sprite")
  tab.click("Download")
  file = tab.downloads()[0]
  expect file.name == "icons-sprite.svg" and file.text().contains("<symbol")
  expect ids_in(file.text()) == "unlock lock"
  tab.click("Close")
  expect not tab.is_visible("Download")
}

test "an empty tray has nothing to export" { expect open_with("").is_disabled("Export SVG") }

test "an icon that was swapped out comes back under an id of its own" {
  tab = open_with("file-plus file-minus")
  tab.click("Fix all")
  tab.click("Pick file-minus")
  expect picked(tab) == "file-plus file-minus-badge file-minus"
  expect ids(tab) == "file-plus file-minus file-minus-2"
}

test "the Sprite's advice shows the id of whichever pick is first" {
  set_time_limit(120s)
  tab = open_with("lock home")
  rename(tab, "lock", "Private files")
  tab.click("Export SVG")
  tab.click("Sprite")
  expect tab.is_visible(
    sprite_advice
      + ` Draw an icon with <svg width="16" height="16"><use href="#icon-private-files"/></svg>.`
  )
  other = open_tab("/")
  other.click("Remove Private files")
  expect tab.has_text(css(".advice"), `"#icon-home"`)
  other.click("Remove home")
  expect tab.is_visible("{sprite_advice} Draw an icon by its id.")
}

test "the Sprite's advice warns against hiding it, and its example has the tray's size" {
  tab = open_with("file-plus-solid clock-solid")
  tab.click("20 px")
  tab.click("Export SVG")
  tab.click("Sprite")
  expect tab.texts(css(".advice")) == [
    "Put this in a web page as it is, since it takes no room. "
      + "Don't hide it, or solid icons will lose their details. Draw an icon with "
      + `<svg width="20" height="20"><use href="#icon-file-plus-solid"/></svg>.`,
  ]
}
