import ../drawing/drawing { Drawing }

pub type Build = shape | stroke | inset | badged
pub type Style = outline | solid

// What an icon looks like, which a search can ask for. It's no keyword, since up and down are both
// arrows but say opposite things.
pub type Look = arrow | tick | cross

pub data Icon {
  key name: Text,
  // These keywords are what the icon says, such as "add" for a file with a plus on it.
  meaning: List<Text>,
  // These are what it says it about, such as "file". A plain shape or stroke has none.
  subject: List<Text> = [],
  look: Look? = none,
  build: Build,
  drawing: Frozen<Drawing>,
}

pub fn Icon.keywords(self) -> List<Text> { @meaning + @subject }

pub fn Icon.has_keyword(self, word: Str) -> Bool { @meaning.has(word) or @subject.has(word) }

pub fn Icon.is_solid(self) -> Bool { not @drawing.fill.is_empty() }

pub fn Icon.style(self) -> Style {
  if @is_solid() { :solid } else { :outline }
}
