import test_tabs { css, open_tab }
import ../helpers { open_with, percents, verdict }

with test_tabs

test "the sample toolbar's pairs are flagged, with the most alike first" {
  tab = open_tab("/")
  expect verdict(tab) == "3 pairs look alike at 16 px"
  expect tab.texts(css(".clash h3"))
    == ["cloud-up", "cloud-down", "file-plus", "file-minus", "circle-info", "clock"]
  expect percents(tab) == ["91%", "89%", "87%"]
  expect tab.texts(css(".pick:not(.clashing)")) == ["folder", "magnifier"]
}

test "the verdict follows the toolbar's size and the strictness" {
  tab = open_with("circle-plus circle-x")
  expect verdict(tab) == "1 pair looks alike at 16 px"
  tab.click("24 px")
  expect verdict(tab) == "No look-alikes at 24 px" and tab.count(css(".clash")) == 0
  tab.type("Strictness", "Strict: from 70% alike")
  expect verdict(tab) == "1 pair looks alike at 24 px"
  expect tab.texts(css(".pick.clashing")) == ["circle-plus", "circle-x"]
}

test "the loupe colors only the pixels that the other icon lacks" {
  tab = open_with("square sidebar")
  tab.click("12 px")
  tab.type("Strictness", "Strict: from 70% alike")

  // The sidebar's divider is at x = 9 of 24, which is column 4 of 12.
  divider = List.filled_by(8, row => "M4 {row + 2}h1v1h-1z").join("")
  expect tab.attribute(css(".half:last-child .own path:last-child"), "d") == divider
  expect tab.attribute(css(".half:first-child .own path:last-child"), "d") == ""
}

test "every pair is counted, though the cards come a few at a time" {
  tab = open_with(
    "square-solid square-plus-solid square-minus-solid square-alert-solid square-info-solid"
  )
  expect verdict(tab) == "10 pairs look alike at 16 px" and tab.count(css(".clash")) == 6
  tab.click("Show more pairs")
  expect tab.count(css(".clash")) == 10 and not tab.is_visible("Show more pairs")
}
