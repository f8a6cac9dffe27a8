import test_tabs { BrowserTab, css, open_tab }
import ../helpers { choose, exported, ids, labels, listed_swaps, picked, rename }

with test_tabs

fn strokes(tab: BrowserTab, within: Str) -> Text {
  tab.attribute(css("{within} > svg:first-child path"), "d") else panic("nothing is drawn")
}

test "Fix all lists its swaps and keeps every id, and Undo takes the list away" {
  set_time_limit(120s)
  tab = open_tab("/")
  before = picked(tab)
  rename(tab, "file-minus", "Remove page")
  expected = "file-plus remove-page folder cloud-up cloud-down magnifier circle-info clock"
  expect ids(tab) == expected
  tab.click("Fix all")
  expect listed_swaps(tab) == [
    "Remove page: file-minus to file-minus-badge",
    "cloud-down: cloud-down to cloud-down-badge",
    "circle-info: circle-info to info",
  ]
  badged = strokes(tab, `[aria-label="Pick file-minus-badge"]`)
  expect strokes(tab, ".swaps li:first-child b + .named")
    == strokes(tab, `[aria-label="Pick file-minus"]`)
  expect strokes(tab, ".swaps li:first-child .to + .named") == badged
  expect ids(tab) == expected
  for format in ["Strip", "Sprite"] {
    svg = exported(tab, format)
    expect svg.lines()[2].contains(`id="icon-remove-page"`) and svg.lines()[2].contains(badged)
  }

  tab.click("Undo")
  expect picked(tab) == before and labels(tab)[1] == "Remove page" and listed_swaps(tab) == []
  tab.click("Undo")
  expect labels(tab)[1] == "file-minus"
}

test "the list outlasts whatever leaves the tray alone, until it's dismissed or the tray changes" {
  set_time_limit(120s)
  tab = open_tab("/")
  tab.store(:local, "tray", `{"names":["lock","comet","unlock","file-plus","file-minus"]}`)
  tab.click("Fix all")
  tab.click("Fix all")
  tab.click("20 px")
  rename(tab, "lock", "lock")
  expect listed_swaps(tab) == ["file-minus: file-minus to file-minus-badge"]
  match each("dismiss", "hold", "other tab") {
    "dismiss" => tab.click("Dismiss the list")
    "hold" => choose(tab, "Hold", "lock")
    else => open_tab("/").click("Pick sun")
  }

  expect tab.count(css(".swaps")) == 0
}
