import test_tabs { css }
import ./helpers { open_with }

with test_tabs

fn names_in(svg: Str) -> Text {
  svg.split_text(`id="icon-`).list()[1..].map(rest => rest.cut('"').0).join(" ")
}

test "what's copied is the tray as it stands, after a swap, a removal and a move" {
  set_time_limit(120s)
  tab = open_with("sun file-plus file-minus home moon")
  tab.click("Swap file-plus for plus")
  tab.click("Remove home")
  tab.drag(css(".pick", text: "moon"), css(".picks li", text: "sun"))
  tab.type("Search", "cloud")
  tab.click("Export SVG")
  expect tab.is_visible("Export 4 icons") and tab.count(css(".caution")) == 0
  tab.click(css("dialog button", text: "Copy"))
  expect names_in(tab.copied() else "") == "moon sun plus file-minus"
}

test "a download is in the chosen format, and keeps icons that clash" {
  tab = open_with("unlock lock")
  tab.click("Export SVG")
  expect tab.texts(css(".caution")) == ["1 pair still looks alike at 16 px."]
  tab.click("Sprite")
  tab.click("Download")
  file = tab.downloads()[0]
  expect file.name == "icons-sprite.svg" and file.text().contains("<symbol")
  expect names_in(file.text()) == "unlock lock"
  tab.click("Close")
  expect not tab.is_visible("Download")
}

test "an empty tray has nothing to export" { expect open_with("").is_disabled("Export SVG") }
