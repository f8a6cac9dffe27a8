// What the designer is looking for, and the icons that it finds.
import extra/undo
import ../catalog/catalog
import ../rules/search { Facet }
import ../rules/sketch { Candidate, Dot }
import ./last_change

pub live all_icons = catalog.build()

pub var query = ""
pub var ticked: List<Facet> = []
pub var dots: List<Dot> = []
var sketches = undo.History<List<Dot>>.new()

pub live can_undo_sketch = @sketches.can_undo()
pub live word_matches = search.matching(@all_icons, @query)
pub live is_ranked_by_shape = sketch.has_line(@dots)

pub live results = if @is_ranked_by_shape { @by_shape } else { @matches }

live matches = @word_matches.filter(icon => search.passes(icon, @ticked))
live candidates = @matches.filter_map(icon => @candidates_by_name.get(icon.name))
live by_shape = sketch.ranked(@candidates, @dots).map(found => found.icon)

// The shapes are worked out once, and not at each change to the search.
live candidates_by_name = Map.of(@all_icons, icon => (icon.name, Candidate(icon)))

pub fn search_for(text: Str) { @query = text }

pub fn set_ticked(facet: Facet, is_ticked: Bool) {
  @ticked.retain(other => other != facet)
  if is_ticked { @ticked.push(facet) }
}

pub fn add_stroke(stroke: [Dot]) {
  @sketches.change(edit @dots, it => it.extend(stroke))
  last_change.note(:sketch)
}

pub fn replace_sketch(fresh: [Dot]) {
  @sketches.change(edit @dots, it => it = fresh)
  last_change.note(:sketch)
}

pub fn undo_sketch() {
  if @sketches.undo(edit @dots) { last_change.note(:sketch) }
}

pub fn redo_sketch() {
  if @sketches.redo(edit @dots) { last_change.note(:sketch) }
}

pub fn show_all() {
  @query = ""
  @ticked = []
}
