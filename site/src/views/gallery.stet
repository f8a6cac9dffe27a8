import icons
import widgets/combobox
import ../catalog/icon { Icon }
import ../rules/search
import ../rules/tray { Tray }
import ../state/finder
import ../state/toolbar
import ./glyph { Glyph }
import ./replacing

pub view Gallery() {
  task show_best_first {
    restart on finder.query, finder.ticked, finder.dots

    Window.scroll("results", 0, 0)
  }

  <section id="gallery" class="gallery" aria-label="Icons">
    <header>
      // It goes above the search, whose suggestions would cover it.
      if toolbar.outgoing is some(outgoing) { <replacing.Banner outgoing={outgoing}/> }
      <SearchField/>
      <p class="found" role="status">
        {finder.results.size.with_noun("icon", "icons")}
        if finder.is_ranked_by_shape { ", closest to your sketch first" }
      </p>
      if toolbar.outgoing is none {
        <p class="legend">
          "Click an icon to add it to your tray. "
          <icons.Icon name={icons.equal_approximately}/>
          " marks a look-alike of one that's there."
        </p>
      }
    </header>
    <div id="results">
      if finder.results.is_empty() {
        <div class="empty">
          <p>"No icon matches. Try another word, or fewer facets."</p>
          <button on.click={finder.show_all()}>"Show all icons"</button>
        </div>
      }
      <ul>
        for icon in finder.results { <li><Tile icon={icon}/></li> }
      </ul>
    </div>
  </section>
}

view SearchField() {
  live completions = search.completions(finder.results, finder.query)

  <div class="search">
    <icons.Icon class="lens" name={icons.search}/>
    <combobox.Combobox
      id="search"
      class="field"
      aria-label="Search"
      aria-describedby={if toolbar.outgoing is none { none } else { "replacing" }}
      placeholder="Search by meaning: delete, new file, upload…"
      no_options=""
      popup_class="completions"
      text={finder.query}
      options={@completions[..min(@completions.size, 5)]}
      on.input={finder.search_for(value)}
      on.pick={finder.search_for(value)}
    >
      view row(completion) { {completion} }
    </combobox.Combobox>
  </div>
}

fn click_tile(name: Text) {
  // Tray's other methods never lose a pick that's held, or has a label of its own.
  claim never uses Tray.remove

  if toolbar.outgoing is some(outgoing) {
    replacing.finish(outgoing, name)
  } else if toolbar.is_picked(name) {
    toolbar.unpick(name)
  } else {
    toolbar.add(name)
  }
}

view Tile(icon: Icon) {
  var has_just_replaced = false
  live is_picked = toolbar.is_picked(icon.name)
  live rival = toolbar.rival(icon.name)

  fn press(click_count: Int) {
    // The second half of a double click would remove the pick that the first half replaced.
    if @has_just_replaced and click_count > 1 { return }
    @has_just_replaced = toolbar.outgoing is not none
    click_tile(icon.name)
  }

  <button
    class="plain tile"
    aria-label="Pick {icon.name}"
    aria-pressed={@is_picked}
    data-tip={
      if @rival is some(rival) {
        "Looks like {rival} in your tray"
      } else {
        icon.keywords().join(", ")
      }
    }
    on.click={press(event.click_count)}
  >
    <Glyph icon={icon} size={36}/>
    <span class="name">{icon.name}</span>
    if @is_picked { <icons.Icon class="corner" name={icons.check}/> }
    if @rival is not none {
      <icons.Icon class="corner risk" name={icons.equal_approximately}/>
    }
  </button>
}
