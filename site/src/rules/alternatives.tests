import ../catalog/catalog
import ./helpers { icons_named, names_of, thumbnails_named }

// Returns what's offered, out of `choices`, in place of the tray's first icon.
fn offered(choices: Str, tray: Str) -> Text {
  names_of(alternatives(thumbnails_named(choices), thumbnails_named(tray), 0, :normal))
}

test "an alternative says the same thing about the same subject" {
  expect offered("file-x-badge folder-plus file-solid plus file-plus-badge", "file-plus file-minus")
    == "file-plus-badge plus"
}

test "one shared word of the meaning is enough, but one of the subject isn't" {
  // Mail and chat are both a "message", and an x and a minus both "remove".
  expect offered("chat-x-badge bell-x-badge x", "mail-x-badge") == "x"
  expect offered("file-minus file-check", "file-x") == "file-minus"
}

test "an icon with no subject isn't given one, and a shared subject alone isn't enough" {
  expect offered("file-plus circle-plus", "plus") == "circle-plus"
  expect offered("file-plus", "file") == "" and offered("file", "file-plus") == ""
}

test "keeping the meaning comes before keeping the subject, and that before the style" {
  expect offered("file-minus-badge x file-x-solid file-x-badge", "file-x")
    == "file-x-badge file-x-solid x file-minus-badge"
}

test "an icon isn't offered if it's in the tray, or looks like any other pick" {
  expect offered("plus circle-plus diamond-plus", "file-plus file-minus circle-minus plus")
    == "diamond-plus"
}

test "an alternative may look like the icon that it replaces" {
  expect offered("phone-solid tablet-solid", "tablet-solid") == "phone-solid"
}

test "the same style comes first" {
  expect offered("square-plus plus diamond-plus-solid", "circle-plus-solid")
    == "diamond-plus-solid square-plus plus"
}

test "the shared keywords come from both the meaning and the subject" {
  pair = icons_named("file-x file-minus")
  expect shared_keywords(pair[0], pair[1]) == ["remove", "file", "document", "page"]
}

test "an exact alternative has every keyword, of either kind, and the same style" {
  (pair, expected) = each(
    ("file-minus-badge file-minus", true),
    ("file-minus minus", true),
    ("file-minus file", true),
    ("minus file-minus", false),
    ("file-minus file-x", false),
    ("file-minus-solid file-minus", false),
    ("minus circle-minus-solid", false),
  )
  icons = icons_named(pair)
  expect is_exact(icons[0], icons[1]) == expected
}

test "an icon's opposite is never offered in its place" {
  (original, opposite) = each(
    ("smile", "frown"),
    ("lock", "unlock"),
    ("undo", "redo"),
    ("up", "down"),
    ("plus", "minus"),
    ("check", "x"),
    ("export", "import"),
    ("sun", "moon"),
    ("play", "pause"),
  )
  expect offered(opposite, original) == "" and offered(original, opposite) == ""
}

test "scissors and crop are offered for each other, but neither is exact" {
  expect offered("crop", "scissors") == "crop" and offered("scissors", "crop") == "scissors"
  pair = icons_named("scissors crop")
  expect not is_exact(pair[0], pair[1]) and not is_exact(pair[1], pair[0])
}

test "eraser and backspace are offered for each other, but neither is exact" {
  expect offered("eraser", "backspace") == "eraser"
  expect offered("backspace", "eraser") == "backspace"
  pair = icons_named(each("eraser backspace", "eraser-solid backspace-solid"))
  expect not is_exact(pair[0], pair[1]) and not is_exact(pair[1], pair[0])
}

// An icon's name, without the parts that only say how it's framed, badged or filled.
fn motif(icon: Icon) -> Text {
  parts = icon.name.split('-').list().filter(part => part != "solid" and part != "badge")
  is_framed = icon.build == :inset and icon.subject.is_empty()
  parts[if is_framed { 1 } else { 0 }..].join("-")
}

// Fix all trusts the keywords. So before you add a pair here, ask whether a button could change
// from the first picture to the second and still do the same thing.
test "one picture is exact for another only where a person has judged them to say the same" {
  icons = catalog.build()
  var swaps = Set<Text>()
  for original in icons {
    for candidate in icons {
      if can_stand_for(candidate, original)
          and is_exact(candidate, original)
          and motif(candidate) != motif(original) {
        swaps.add("{motif(original)} to {motif(candidate)}")
      }
    }
  }

  expect swaps == Set<Text>.of([
    "bag to cart",
    "cart to bag",
    "bubble to chat",
    "chat to bubble",
    "chevron-left to left",
    "left to chevron-left",
    "chevron-right to right",
    "right to chevron-right",
    "down to import",
    "import to down",
    "funnel to taper",
    "taper to funnel",
  ])
}
