import ../rules/search { Facet, Group }
import ../state/finder

pub view Facets() {
  <div class="facets">
    for group in Group.all {
      <fieldset>
        <legend>{group.label}</legend>
        for facet in Facet.all if facet.group == group { <Choice facet={facet}/> }
      </fieldset>
    }
  </div>
}

view Choice(facet: Facet) {
  live count = search.facet_count(finder.word_matches, facet, finder.ticked)

  <label class.muted={@count == 0}>
    <input
      type="checkbox"
      aria-label={facet.label}
      checked={finder.ticked.has(facet)}
      on.change={finder.set_ticked(facet, checked)}
    />
    <span>{facet.label}</span>
    <span class="count">{@count}</span>
  </label>
}
