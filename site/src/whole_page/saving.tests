// What the page does when what's saved is old or spoiled, or a change can't be saved.
import test_tabs { BrowserTab, open_tab }
import ../helpers { held, labels, messages, picked, sample, verdict }

with test_tabs

const notice = "Your saved tray couldn't be read. This is the sample."

fn open_with_saved(text: Str) -> BrowserTab {
  tab = open_tab("/")
  tab.store(:local, "tray", text, is_heard: false)
  tab.reload()
  tab
}

test "a tray from before there were labels opens whole, and one with bad labels doesn't" {
  set_time_limit(120s)
  tab = open_with_saved(`{"names":["home","lock","unlock"]}`)
  expect labels(tab) == ["home", "lock", "unlock"]
    and held(tab) == []
    and not tab.is_visible(notice)
  saved = `{"names":["home","lock"],"details":[{"token":"a","label":"Open"},{"token":"b","label":"Shut"}]}`
  expect labels(open_with_saved(saved)) == ["Open", "Shut"]
  spoiled = open_with_saved(saved.replace("Shut", "open!"))
  expect picked(spoiled) == sample and spoiled.is_visible(notice)
}

test "a saved name that the catalog lacks is passed over" {
  tab = open_tab("/")
  tab.store(:local, "tray", `{"names":["moon","comet","sun"]}`)
  expect picked(tab) == "moon sun"
}

test "a notice says that the saved tray couldn't be read, until the tray is changed" {
  tab = open_with_saved(`{oops`)
  expect picked(tab) == sample and tab.is_visible(notice)
  tab.reload()
  expect picked(tab) == sample and tab.is_visible(notice)
  tab.click("Pick home")
  expect not tab.is_visible(notice)
  tab.reload()
  expect picked(tab) == "{sample} home" and not tab.is_visible(notice)
}

test "the notice shows just when the sample stands in for a saved tray" {
  set_time_limit(120s)
  tab = open_tab("/")
  expect not tab.is_visible(notice)
  for text in [
    "",
    "null",
    "[]",
    `{}`,
    `{"names":["sun"`,
    `{"names":[1]}`,
    `{"names":["sun","sun"]}`,
  ] {
    tab.store(:local, "tray", `{"names":["sun","comet"]}`)
    expect picked(tab) == "sun" and not tab.is_visible(notice)
    tab.store(:local, "tray", text)
    expect picked(tab) == "sun" and not tab.is_visible(notice)
    tab.reload()
    expect picked(tab) == sample and tab.is_visible(notice)
  }
}

test "the notice outlasts whatever leaves the tray alone, and goes at any change to it" {
  set_time_limit(120s)
  tab = open_with_saved(`{oops`)
  tab.click("12 px")
  tab.press("ctrl+z")
  expect tab.is_visible(notice)
  tab.click(each("Remove clock", "Swap file-plus for plus", "Fix all", "Empty the tray"))
  expect not tab.is_visible(notice)
  tab.click("Undo")
  expect picked(tab) == sample and not tab.is_visible(notice)
}

test "the notice goes even if the change can't be saved" {
  tab = open_with_saved(`{oops`)
  tab.set_storage_full(true)
  tab.click("Pick home")
  expect picked(tab) == "{sample} home" and not tab.is_visible(notice)
  tab.click("12 px")
  expect picked(tab) == "{sample} home" and not tab.is_visible(notice)
}

test "saved settings that can't be read give way to 16 px and Normal, with no notice" {
  tab = open_tab("/")
  tab.click("24 px")
  tab.type("Strictness", "Strict: from 70% alike")
  tab.store(:local, "settings", `{oops`, is_heard: false)
  tab.reload()
  expect verdict(tab) == "3 pairs look alike at 16 px" and tab.value("Strictness") == "normal"
  expect not tab.is_visible(notice) and messages(tab) == []
}
