// Finds icons by word, and narrows them by facet.
import unicode
import ../catalog/icon { Icon }

pub table Group | label: Str {
  style         | "Style"
  build         | "Built from"
  contour       | "Contour"
}

pub table Facet | group: Group | label: Str {
  outline       | :style       | "Outline"
  solid         | :style       | "Solid"
  stroke        | :build       | "Strokes alone"
  shape         | :build       | "Base shape"
  inset         | :build       | "Mark inside"
  badged        | :build       | "Corner badge"
  curved        | :contour     | "Curved"
  angular       | :contour     | "Angular"
}

fn Facet.describes(self, icon: Icon) -> Bool {
  match self {
    :outline => not icon.is_solid()
    :solid => icon.is_solid()
    :stroke => icon.build == :stroke
    :shape => icon.build == :shape
    :inset => icon.build == :inset
    :badged => icon.build == :badged
    :curved => is_curved(icon)
    :angular => not is_curved(icon)
  }
}

// A rounded corner is too short to count as a curve.
fn is_curved(icon: Icon) -> Bool {
  var curves = 0.0, straights = 0.0
  for segment in icon.drawing.strokes + icon.drawing.cuts {
    length = segment.length()
    if segment.is_straight() { straights += length } else if length > 3.2 { curves += length }
  }

  curves * 2.0 > straights
}

// An icon needs one of the ticked facets from each group that has any ticked.
pub fn passes(icon: Icon, ticked: [Facet]) -> Bool {
  ticked.all(facet => ticked.any(other => other.group == facet.group and other.describes(icon)))
}

// Counts the icons that would show if `facet` were the only one ticked in its group.
pub fn facet_count(icons: [Icon], facet: Facet, ticked: [Facet]) -> Int {
  trial = ticked.filter(other => other.group != facet.group) + [facet]
  icons.count(icon => passes(icon, trial))
}

// Lists the icons that match every word of the query, with the best matches first.
pub fn matching(icons: [Icon], query: Str) -> List<Icon> {
  terms = terms_of(query)
  found = icons.filter(icon => terms.all(term => mentions(icon, term)))
  found.sorted_by(icon => looseness(icon, terms))
}

// Lists ways to finish the query's last word, each of which finds something.
pub fn completions(icons: [Icon], query: Str) -> List<Text> {
  terms = terms_of(query)
  last = terms.last() else return []
  words = Set.of(matching(icons, query).flat_map(search_words))
  var queries = List<Text>()
  for word in words {
    if word.starts_with(last) and word != last {
      queries.push((terms[..terms.size - 1] + [word]).join(" "))
    }
  }

  queries.sorted()
}

fn terms_of(query: Str) -> List<Text> {
  lower = query.lower_ascii()
  unicode.split_where(lower, is_separator).filter(word => not word.is_empty()).map(word => "{word}")
}

fn is_separator(char: Char) -> Bool {
  // Unicode doesn't count a space that has no width as a space, or a keyboard's + and | as
  // punctuation.
  char.is_space()
    or char is '\u{200b}' | '\u{2060}' | '\u{feff}'
    or unicode.category(char).label.starts_with("P")
    or char is '$' | '+' | '<' | '=' | '>' | '^' | '`' | '|' | '~'
}

// The words that find an icon, besides its name.
fn search_words(icon: Icon) -> List<Text> {
  var words = icon.keywords()
  if icon.look is some(look) { words.push(look.name) }

  words
}

fn mentions(icon: Icon, term: Str) -> Bool {
  icon.name.split('-').any(word => answers(word, term))
    or search_words(icon).any(word => answers(word, term))
}

// A term finds a word if it begins that word or its plural.
fn answers(word: Str, term: Str) -> Bool {
  word.starts_with(term) or plural(word).starts_with(term)
}

fn plural(word: Str) -> Text {
  if ["s", "x", "ch", "sh"].any(ending => word.ends_with(ending)) { return "{word}es" }
  if ["ay", "ey", "oy", "uy"].any(ending => word.ends_with(ending)) { return "{word}s" }
  if word.strip_suffix("y") is some(stem) { "{stem}ies" } else { "{word}s" }
}

fn looseness(icon: Icon, terms: [Text]) -> (Bool, Int) {
  partial = terms.count(
    term => not (search_words(icon).has(term) or icon.name.split('-').any(word => word == term))
  )
  (icon.name != terms.join("-"), partial)
}
