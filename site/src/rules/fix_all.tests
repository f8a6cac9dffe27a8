import ./helpers { names_of, shown_picks_named, thumbnails_named }

fn fixed(choices: Str, tray: Str, held: Str = "") -> Text {
  names_of(fix_all(thumbnails_named(choices), shown_picks_named(tray, held: held), :normal))
}

test "Fix all swaps the other icon of a pair if one is held, and neither if both are" {
  (choices, tray) = ("file-plus-badge file-minus-badge", "file-plus file-minus")
  expect fixed(choices, tray, held: "file-minus") == "file-plus-badge file-minus"
  expect fixed(choices, tray, held: tray) == tray
}

test "Fix all keeps the earlier icon, and doesn't swap in two that look alike" {
  choices = "square-plus square-minus square-x minus home-solid"
  expect fixed(choices, "circle-plus home circle-minus circle-x")
    == "circle-plus home minus square-x"
}

test "Fix all swaps the earlier icon if it has to, and leaves a pair that it can't help" {
  expect fixed("minus file-plus-badge key", "file-plus file-minus lock unlock")
    == "file-plus-badge file-minus lock unlock"
}

test "Fix all goes back to an icon whose alternative another swap has freed" {
  // square-minus looks like square-plus, which leaves only after circle-minus's turn.
  choices = thumbnails_named("square-minus plus")
  tray = "square-question square-plus circle-dots circle-minus"
  expect alternatives(choices, thumbnails_named(tray), 3, :normal).is_empty()
  expect names_of(fix_all(choices, shown_picks_named(tray), :normal))
    == "square-question plus circle-dots square-minus"
}

test "Fix all doesn't turn new mail into a new chat" {
  expect fixed("chat-plus plus", "mail-x-badge mail-plus-badge") == "mail-x-badge mail-plus-badge"
}

test "Fix all leaves a tray alone if nothing in it clashes" {
  expect fixed("home-solid plus", "home file-plus") == "home file-plus"
  expect fixed("home-solid plus", "") == ""
}
