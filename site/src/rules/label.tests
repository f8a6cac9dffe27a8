test "a label is kept as it's typed, but for the spaces at its ends" {
  (typed, text, id) = each(
    ("New file", "New file", "icon-new-file"),
    ("NEW_FILE!", "NEW_FILE!", "icon-new-file"),
    ("  Save as… ", "Save as…", "icon-save-as"),
    ("\u{a0}Zoom  200%\u{3000}", "Zoom  200%", "icon-zoom-200"),
    (`Q&A <b>"x"`, `Q&A <b>"x"`, "icon-q-a-b-x"),
    ("--Café crème--", "--Café crème--", "icon-caf-cr-me"),
  )
  label = Label(typed)
  expect label.text == text and label.id == id
}

expect Label("") fails Refusal.empty
expect Label("  ") fails Refusal.empty
expect Label("???") fails Refusal.no_id
expect Label("保存") fails Refusal.no_id

// Unicode's lower case of the Kelvin sign is a plain k.
expect Label("\u{212a}") fails Refusal.no_id

test "a label has up to 40 characters, of any size, not counting the spaces at its ends" {
  letter = each("a", "é", "😀")
  longest = "a{letter.repeat(39)}"
  expect Label(" {longest} ").text == longest
  expect Label("{longest}{letter}") fails Refusal.too_long
}

const alphabet = "AZaz09Mm5@[`\{/: -_\"<&\né保"

test "an id is the label's runs, in lower case and joined by hyphens" (choices: List<u8>) {
  chars = alphabet.char_list()
  text = choices.map(choice => "{chars[Int(choice) % chars.size]}").join("")
  runs = unicode
    .split_where(text, char => not "AZaz09Mm5".contains("{char}"))
    .filter(run => not run.is_empty())
  if runs.is_empty() {
    expect id_for(text) is none
  } else {
    expect id_for(text) == "icon-{unicode.lower(runs.join("-"))}"
  }
}
