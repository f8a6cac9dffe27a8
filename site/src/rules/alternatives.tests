import ./helpers { icons_named, names_of, thumbnails_named }

// Returns what's offered, out of `choices`, in place of the tray's first icon.
fn offered(choices: Str, tray: Str) -> Text {
  names_of(alternatives(thumbnails_named(choices), thumbnails_named(tray), 0, :normal))
}

fn repaired(choices: Str, tray: Str) -> Text {
  names_of(untangled(thumbnails_named(choices), thumbnails_named(tray), :normal))
}

test "an alternative says the same thing about the same subject" {
  expect offered("file-x-badge folder-plus file-solid plus file-plus-badge", "file-plus file-minus")
    == "file-plus-badge plus"
}

test "one shared word of the meaning is enough, but one of the subject isn't" {
  // Mail and chat are both a "message", and an x and a minus both "remove".
  expect offered("chat-x-badge bell-x-badge x", "mail-x-badge") == "x"
  expect offered("file-minus file-check", "file-x") == "file-minus"
}

test "an icon with no subject isn't given one, and a shared subject alone isn't enough" {
  expect offered("file-plus circle-plus", "plus") == "circle-plus"
  expect offered("file-plus", "file") == "" and offered("file", "file-plus") == ""
}

test "keeping the meaning comes before keeping the subject, and that before the style" {
  expect offered("file-minus-badge x file-x-solid file-x-badge", "file-x")
    == "file-x-badge file-x-solid x file-minus-badge"
}

test "an icon isn't offered if it's in the tray, or looks like any other pick" {
  expect offered("plus circle-plus diamond-plus", "file-plus file-minus circle-minus plus")
    == "diamond-plus"
}

test "an alternative may look like the icon that it replaces" {
  expect offered("phone-solid tablet-solid", "tablet-solid") == "phone-solid"
}

test "the same style comes first" {
  expect offered("square-plus plus diamond-plus-solid", "circle-plus-solid")
    == "diamond-plus-solid square-plus plus"
}

test "the shared keywords come from both the meaning and the subject" {
  pair = icons_named("file-x file-minus")
  expect shared_keywords(pair[0], pair[1]) == ["remove", "file", "document", "page"]
}

test "untangling keeps the earlier icon, and doesn't swap in two that look alike" {
  choices = "file-plus-badge file-minus-badge file-check-badge minus home-solid"
  expect repaired(choices, "file-plus home file-minus file-check")
    == "file-plus home minus file-check-badge"
}

test "untangling swaps the earlier icon if it has to, and leaves a pair that it can't help" {
  expect repaired("plus", "file-plus file-minus lock unlock") == "plus file-minus lock unlock"
}

test "untangling goes back to an icon whose alternative another swap has freed" {
  // circle-play-solid looks like calendar-plus-solid, which leaves only after circle-play's turn.
  choices = thumbnails_named("circle-play-solid calendar-plus")
  tray = thumbnails_named("file-minus-solid frown calendar-plus-solid circle-play")
  expect alternatives(choices, tray, 3, :strict).is_empty()
  expect names_of(untangled(choices, tray, :strict))
    == "file-minus-solid frown calendar-plus circle-play-solid"
}

test "untangling doesn't turn new mail into a new chat" {
  expect repaired("chat-plus plus", "mail-x-badge mail-plus-badge") == "mail-x-badge plus"
}

test "untangling leaves a tray alone if nothing in it clashes" {
  expect repaired("home-solid plus", "home file-plus") == "home file-plus"
  expect repaired("home-solid plus", "") == ""
}

test "an icon's opposite is never offered in its place" {
  (original, opposite) = each(
    ("smile", "frown"),
    ("lock", "unlock"),
    ("undo", "redo"),
    ("plus", "minus"),
    ("check", "x"),
    ("export", "import"),
    ("sun", "moon"),
    ("play", "pause"),
  )
  expect offered(opposite, original) == "" and offered(original, opposite) == ""
}
