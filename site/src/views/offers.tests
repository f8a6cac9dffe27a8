import test_tabs { css, open_tab }
import ../helpers { first_offers, labels, messages, open_with, picked }

with test_tabs

test "an alternative takes its icon's place, ends the clash, and can be undone" {
  tab = open_with("home file-plus file-minus")
  expect first_offers(tab) == ["file-plus-badge", "file-plus-solid", "plus", "circle-plus"]
  expect tab.attribute("Swap file-plus for plus", "data-tip")
    == "plus · add, new, create · Not exact: loses file, document, page"
  tab.click("Swap file-plus for file-plus-badge")
  expect picked(tab) == "home file-plus-badge file-minus" and tab.count(css(".clash")) == 0
  tab.click("Undo")
  expect picked(tab) == "home file-plus file-minus" and tab.count(css(".clash")) == 1
}

test "an offer is withdrawn once a new pick would clash with it" {
  tab = open_with("file-plus file-minus")
  expect first_offers(tab).has("circle-plus")
  tab.click("Pick circle-minus")
  expect first_offers(tab) == ["file-plus-badge", "file-plus-solid", "plus", "square-plus"]
}

test "a double click swaps just one icon" {
  tab = open_tab("/")
  tab.double_click("Swap cloud-up for cloud-up-badge")
  expect tab.count(css(".clash")) == 2
}

test "a stricter check withdraws an offer that it would flag" {
  tab = open_with("file-plus file-minus square-plus")
  expect first_offers(tab).has("circle-plus")
  tab.type("Strictness", "Strict: from 70% alike")
  expect first_offers(tab) == ["file-plus-badge", "file-plus-solid", "plus", "diamond-plus"]
}

test "an exact offer has no mark and no caveat" {
  tab = open_with("file-plus file-minus lock unlock")
  offers = `.offer[aria-label^="Swap file-minus "]`
  expect tab.texts(css(offers)) == ["file-minus-badge", "file-minus-solid", "minus", "circle-minus"]
  expect tab.texts(css("{offers}:not(.inexact, :has(.unequal))")) == ["file-minus-badge"]
  exact = "Swap file-minus for file-minus-badge"
  expect tab.attribute(exact, "aria-description") is none
  expect tab.attribute(exact, "data-tip")
    == "file-minus-badge · remove, subtract, less, file, document, page"
}

test "an offer that isn't exact is marked, and says what it would change" {
  tab = open_with("file-plus file-minus lock unlock lock-solid unlock-solid")
  for (swap, change) in [
    ("file-minus for file-minus-solid", "becomes solid"),
    ("file-minus for minus", "loses file, document, page"),
    ("unlock for key-solid", "loses open; becomes solid"),
    ("unlock-solid for key", "loses open; becomes outline"),
  ] {
    offer = css(`.inexact:has(.unequal)[aria-label="Swap ` + swap + `"]`)
    expect tab.attribute(offer, "aria-description") == "Not exact: {change}"
    expect (tab.attribute(offer, "data-tip") else "").ends_with(" · Not exact: {change}")
  }
}

test "a click takes an offer that Fix all wouldn't" {
  tab = open_with("user-plus-badge user-minus-badge")
  tab.click("Fix all")
  expect messages(tab) == ["1 pair is left. No alternative is exact, so choose one by hand."]
  first = css(".half:last-child .offer:first-child")
  expect tab.attribute(first, "aria-description")
    == "Not exact: loses user, person, account, profile"
  tab.click(first)
  expect picked(tab) == "user-plus-badge minus"
}

test "a swapped pick keeps its label, which the tray and the cards show above the icon's name" {
  tab = open_with("file-plus file-minus")
  tab.click("Swap file-plus for circle-plus")
  tab.click("Pick circle-minus")
  tab.reload()
  expect labels(tab) == ["file-plus", "file-minus", "circle-minus"]
  expect tab.texts(css(".pick small")) == ["circle-plus"]
  expect tab.texts(css(".clash .caption > *")) == ["file-plus", "circle-plus", "circle-minus"]
}
