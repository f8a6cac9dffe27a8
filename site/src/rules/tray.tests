import ./helpers { thumbnails_named }

expect Tray(["sun", "moon", "sun"]).names == ["sun", "moon"]

test "a swap keeps the place, and never makes a duplicate" {
  var tray = Tray(["sun", "moon", "star"])
  tray.swap("moon", "cloud")
  tray.swap("sun", "star")
  tray.swap("moon", "bolt")
  expect tray.names == ["sun", "cloud", "star"]
}

test "an icon moves forward, backward and to the end" {
  var tray = Tray(["sun", "moon", "star"])
  tray.move("sun", "star")
  expect tray.names == ["moon", "sun", "star"]
  tray.move("star", "moon")
  expect tray.names == ["star", "moon", "sun"]
  tray.move("star", none)
  expect tray.names == ["moon", "sun", "star"]
}

test "a saved tray that repeats an icon isn't read" {
  expect json.try_decode<Tray>(`{"names":["sun","moon"]}`) == Tray(["sun", "moon"])
  expect json.try_decode<Tray>(`{"names":["sun","sun"]}`) is none
}

test "the picks are in the tray's order, without names that the catalog lacks" {
  picks = Tray(["moon", "comet", "sun"]).picks(thumbnails_named("sun star moon"))
  expect picks.map(pick => pick.icon.name) == ["moon", "sun"]
}
