// What the designer is looking for, and the icons that it finds.
import ../catalog/catalog
import ../rules/search { Facet }

pub live all_icons = catalog.build()

pub var query = ""
pub var ticked: List<Facet> = []

pub live word_matches = search.matching(@all_icons, @query)
pub live results = @word_matches.filter(icon => search.passes(icon, @ticked))

pub fn search_for(text: Str) { @query = text }

pub fn set_ticked(facet: Facet, is_ticked: Bool) {
  @ticked.retain(other => other != facet)
  if is_ticked { @ticked.push(facet) }
}

pub fn show_all() {
  @query = ""
  @ticked = []
}
