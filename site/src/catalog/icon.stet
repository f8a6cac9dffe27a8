import ../drawing/drawing { Drawing }

pub type Build = shape | stroke | inset | badged

pub data Icon {
  key name: Text,
  // These keywords are what the icon says, such as "add" for a file with a plus on it.
  meaning: List<Text>,
  // These are what it says it about, such as "file". A plain shape or stroke has none.
  subject: List<Text> = [],
  build: Build,
  drawing: Frozen<Drawing>,
}

pub fn Icon.keywords(self) -> List<Text> { @meaning + @subject }

pub fn Icon.has_keyword(self, word: Str) -> Bool { @meaning.has(word) or @subject.has(word) }

pub fn Icon.is_solid(self) -> Bool { not @drawing.fill.is_empty() }
