import ../catalog/catalog
import ../drawing/drawing { Drawing }
import ../drawing/geometry { Point, Segment }
import ./helpers { icons_named }

const shelf = "folder trash card cart circle file-plus file-plus-badge folder-plus-solid plus"

fn found(query: Str, ticked: [Facet] = []) -> Text {
  icons = matching(icons_named(shelf), query).filter(icon => passes(icon, ticked))
  icons.map(icon => icon.name).join(" ")
}

expect found("  ") == shelf
expect found("delete") == "trash"
expect found("car") == "card cart"
expect found("New, DOCUMENTS") == "file-plus file-plus-badge"
expect found("plus") == "plus file-plus file-plus-badge folder-plus-solid"
expect found("file-plus-badge") == "file-plus-badge"
expect found("new directories") == "folder-plus-solid"
expect found("ash") == ""
expect found("日本") == ""

test "a whole word ranks above the start of one" {
  expect matching(icons_named("play star-solid"), "star").map(icon => icon.name)
    == ["star-solid", "play"]
}

test "facets widen within a group, and narrow across groups" {
  expect found("add", ticked: [:inset, :stroke]) == "file-plus folder-plus-solid plus"
  expect found("add", ticked: [:inset, :stroke, :outline]) == "file-plus plus"
  expect found("", ticked: [:curved]) == "circle"
}

test "a facet's count heeds the other groups, and not its own" {
  expect facet_count(icons_named(shelf), :inset, [:badged]) == 2
  expect facet_count(icons_named(shelf), :inset, [:badged, :solid]) == 1
}

test "only the last word is completed, and only to something that's there" {
  expect completions(icons_named(shelf), "new d") == ["new directory", "new document"]
  expect completions(icons_named(shelf), "delete").is_empty()
  expect completions(icons_named(shelf), "").is_empty()
}

test "the round speech bubble and the bulb are curved" {
  expect icons_named("bubble bulb").all(icon => passes(icon, [:curved]))
}

test "any part of a circle that a straight line cuts off is curved" {
  circle = icons_named("circle")[0]
  from = Point { x: 21.0, y: 12.0 }
  for degrees in 30..360 {
    bend = F64(degrees).to_radians()
    to = Point { x: 12.0 + 9.0 * bend.cos(), y: 12.0 + 9.0 * bend.sin() }
    drawing = Drawing { strokes: [Segment { from, to, bend }, Segment { from: to, to: from }] }
    expect passes(Icon { ..circle, drawing: Frozen.of(drawing) }, [:curved])
  }
}

test "each kind of regular plural finds its word, all the while that it's being typed" {
  (name, query) = each(
    ("file", "files"),
    ("key", "keys"),
    ("battery", "batteries"),
    ("square", "checkboxes"),
    ("magnifier", "searches"),
    ("bolt", "flashes"),
    ("compass", "compasses"),
  )
  icons = icons_named(name)
  for typed in 1..=query.size { expect matching(icons, query.first_bytes(typed)).size == 1 }
}

expect matching(icons_named("pin"), "pines").is_empty()

fn in_catalog(query: Str) -> List<Text> { matching(catalog.build(), query).map(icon => icon.name) }

test "arrow, tick and cross find icons by how they look" {
  expect in_catalog("arrow left").join(" ")
    == "left chevron-left circle-left square-left circle-left-solid square-left-solid"
  arrows = in_catalog("arrows")
  expect ["up", "undo", "export", "file-down-badge"].all(name => arrows.has(name))
  expect in_catalog("tick folder") == ["folder-check", "folder-check-badge", "folder-check-solid"]
  expect in_catalog("cross").size == 23
}

test "a look's word finds just the icons that have it, however they're built" {
  // An icon's name tells which mark it has, so that's what this goes by.
  (word, words, parts) = each(
    (
      "arrow",
      "arrows",
      "up down left right undo redo refresh swap sort maximize trend export import cursor",
    ),
    ("tick", "ticks", "check"),
    ("cross", "crosses", "x"),
  )
  icons = catalog.build()
  wanted = icons.filter(icon => icon.name.split('-').any(part => parts.words().list().has(part)))
  expect in_catalog(word) == wanted.map(icon => icon.name) and in_catalog(words) == in_catalog(word)
  for typed in 1..=words.size {
    start = words.first_bytes(typed)
    expect matching(wanted, start).size == wanted.size
    expect completions(icons, start).has(word) == (typed < word.size)
  }

  // As a keyword, it would make up an alternative for down.
  expect icons.all(icon => not icon.has_keyword(word))
}

test "a look is completed beside other words, but only if that finds something" {
  expect completions(catalog.build(), "folder t") == ["folder tick"]
  expect completions(catalog.build(), "user ar").is_empty()
}

test "a full stop, a slash or a no-break space doesn't spoil a search" {
  expect in_catalog("trash.") == ["trash", "trash-solid"]
  expect in_catalog(each("file/new", "new\u{a0}file"))
    == ["file-plus", "file-plus-badge", "file-plus-solid"]
  expect in_catalog(".").size == 398
}

test "every kind of punctuation and space only separates words" {
  plain = ` !"#$%&'()*+,-./:;<=>?@[\]^_{|}~` + "`"
  typeset = "‘’“”«»‐‑–—…·•¿¡§、。，！（）،؟।"
  spaces = "\t\n\r\u{85}\u{a0}\u{1680}\u{2002}\u{2003}\u{2007}\u{2009}\u{200a}\u{2028}\u{202f}\u{205f}\u{3000}"
  widthless = "\u{200b}\u{2060}\u{feff}"
  icons = icons_named(shelf)
  for gap in (plain + typeset + spaces + widthless).chars {
    expect matching(icons, "{gap}new{gap}file{gap}").map(icon => icon.name)
      == ["file-plus", "file-plus-badge"]
    expect matching(icons, "{gap}{gap}").map(icon => icon.name).join(" ") == shelf
    expect completions(icons, "new{gap}do") == ["new document"]
    expect completions(icons, "{gap}").is_empty()
  }
}

test "a digit, an accent or a picture is still part of a word" {
  expect found(each("trash2", "trashé", "trash\u{301}", "♥", "🔥")) == ""
}
