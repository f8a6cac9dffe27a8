import ../catalog/catalog
import ./helpers { thumbnails_named }

fn labels(tray: Tray) -> List<Text> { tray.picks.map(pick => pick.label.text) }

expect Tray(["sun", "moon", "sun"]).names() == ["sun", "moon"]

test "a swap keeps the place and the label, and never makes a duplicate" {
  var tray = Tray(["sun", "moon", "star"])
  tray.swap("moon", "cloud")
  tray.swap("sun", "star")
  tray.swap("gone", "bolt")
  expect tray.names() == ["sun", "cloud", "star"] and labels(tray) == ["sun", "moon", "star"]
}

test "an icon moves forward, backward and to the end" {
  var tray = Tray(["sun", "moon", "star"])
  tray.move("sun", "star")
  expect tray.names() == ["moon", "sun", "star"]
  tray.move("star", "moon")
  expect tray.names() == ["star", "moon", "sun"]
  tray.move("star", none)
  expect tray.names() == ["moon", "sun", "star"]
}

test "the picks are in the tray's order, without names that the catalog lacks" {
  shown_picks = Tray(["moon", "comet", "sun"]).look_up(thumbnails_named("sun star moon"))
  expect shown_picks.map(shown => shown.thumbnail.icon.name) == ["moon", "sun"]
}

test "a new pick whose id is taken gains the lowest number that's free" {
  var tray = Tray(["sun"])
  tray.swap("sun", "moon")
  tray.add("second", "sun")
  tray.swap("second", "star")
  tray.add("third", "sun")
  expect labels(tray) == ["sun", "sun-2", "sun-3"]
  tray.swap("third", "bolt")
  tray.remove("second")
  tray.add("fourth", "sun")
  expect labels(tray) == ["sun", "sun-3", "sun-2"]
}

test "every icon's name is a label, with room for a number" {
  for icon in catalog.build() {
    expect Label(icon.name).id == "icon-{icon.name}"
    expect Label("{icon.name}-999999999").id == "icon-{icon.name}-999999999"
  }
}

test "a tray is saved as its names, with each pick's details beside them" {
  var tray = Tray(["sun"])
  tray.add("second", "moon")
  tray.rename("second", "Night")
  tray.set_held("second", true)
  expect json.encode(tray)
    == `{"names":["sun","moon"],"details":[{"token":"sun","label":"sun","is_held":false},`
      + `{"token":"second","label":"Night","is_held":true}]}`
}

test "a saved tray that repeats an icon isn't read" {
  expect json.try_decode<Tray>(`{"names":["sun","moon"]}`) == Tray(["sun", "moon"])
  expect json.try_decode<Tray>(`{"names":["sun","sun"]}`) is none
}

test "only the old form drops a name that isn't plain" {
  expect json.try_decode<Tray>(`{"names":["Sun"]}`)?.names() == []
  expect json.try_decode<Tray>(`{"names":["Sun"],"details":[{"token":"a","label":"Day"}]}`)?.names()
    == ["Sun"]
}

fn read_with_labels(texts: [Str]) -> Tray? {
  details =
    List.filled_by(texts.size, place => json.fill(`{"token":?,"label":?}`, "{place}", texts[place]))
  json.try_decode<Tray>(`{"names":["sun","moon"],"details":[` + details.join(",") + `]}`)
}

test "a saved tray is read only if its labels keep the rules" {
  tray = read_with_labels(["Open", "Shut"]) else panic("it's a good tray")
  expect labels(tray) == ["Open", "Shut"] and json.try_decode<Tray>(json.encode(tray)) == tray
  expect read_with_labels(["Open", each("open!", "", "???", " Shut", "a".repeat(41))]) is none
  expect read_with_labels(["Open"]) is none and read_with_labels(["A", "B", "C"]) is none
}

test "any tray of the old page's opens, labeled by name" (others: List<Text>) {
  names = Set.of(others + ["", "Sun", "sun", " moon", "moon", "a".repeat(41)])
  tray = json.try_decode<Tray>(`{"names":` + json.encode(names) + `}`) else panic("it's unreadable")
  expect labels(tray) == tray.names() and tray.has_icon("sun") and tray.has_icon("moon")
}

test "a held pick can't be swapped, but can be renamed, moved and removed" {
  var tray = Tray(["sun", "moon"])
  tray.set_held("sun", true)
  tray.rename("sun", "Day")
  tray.move("sun", none)
  tray.swap("sun", "star")
  expect tray.names() == ["moon", "sun"] and labels(tray) == ["moon", "Day"]
  expect json.try_decode<Tray>(json.encode(tray)) == tray
  tray.remove("sun")
  expect tray.names() == ["moon"]
}

fn summary(switched: Switched) -> (Int, Text) {
  (switched.changed, switched.left.map(label => label.text).join(" "))
}

test "a switch passes over a held pick, and one whose twin is in the tray, and counts them as left" {
  icons = thumbnails_named("sun sun-solid moon moon-solid home home-solid plus")
  var tray = Tray(["sun", "home-solid", "comet", "moon", "plus", "home"])
  tray.set_held("sun", true)
  expect summary(tray.switch_style(icons, :solid)) == (1, "sun plus home")
  expect tray.names() == ["sun", "home-solid", "comet", "moon-solid", "plus", "home"]
  tray.set_held("moon", true)
  expect summary(tray.switch_style(icons, :outline)) == (0, "home-solid moon")
  tray.remove("home")
  expect summary(tray.switch_style(icons, :outline)) == (1, "moon")
  expect tray.names() == ["sun", "home", "comet", "moon-solid", "plus"]
  expect labels(tray) == ["sun", "home-solid", "comet", "moon", "plus"]
}

test "an empty tray has nothing to switch" {
  var tray = Tray()
  expect summary(tray.switch_style(thumbnails_named("sun sun-solid"), each(Style.solid, :outline)))
    == (0, "")
}
