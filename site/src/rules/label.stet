// What a pick is called, and the id that it's exported under.
import unicode

pub const max_characters = 40

// `taken` has the label of the pick that already has the id.
pub type Refusal = empty | too_long | no_id | taken(Label)

pub type Label { pub readonly text: Text, pub readonly id: Text }
  claim @text.char_count() <= 40
  claim id_for(@text) == @id

  // So an export needn't escape an id, whatever its label contains.
  claim every byte in @id.bytes { byte is 'a'..='z' | '0'..='9' | '-' }

pub fn Label.new(typed: Str) -> Label {
  spec trimmed = unicode.trim(typed)
  claim succeeds == (trimmed.char_count() <= 40 and id_for(trimmed) is not none)
  claim if succeeds { result.text == trimmed }

  text = unicode.trim(typed)
  if text.is_empty() { fail Refusal.empty }
  if text.char_count() > max_characters { fail Refusal.too_long }
  Label { text, id: id_for(text) else fail Refusal.no_id }
}

// Joins the text's runs of ASCII letters and digits. It's none if there are no such runs.
pub fn id_for(text: Str) -> Text? {
  claim (result is none)
    == every byte in text.bytes { byte is not 'A'..='Z' | 'a'..='z' | '0'..='9' }
  claim if result is some(id) {
    every byte in id.bytes { byte is 'a'..='z' | '0'..='9' | '-' }
  }

  var runs = "", is_in_run = false
  for byte in text.bytes {
    lower = if byte is 'A'..='Z' { byte - 'A' + 'a' } else { byte }
    is_kept = lower is 'a'..='z' | '0'..='9'
    if is_kept {
      if not is_in_run { runs.push('-') }
      runs.push(lower)
    }

    is_in_run = is_kept
  }

  if runs.is_empty() { none } else { "icon{runs}" }
}
