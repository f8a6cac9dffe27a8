import icons
import widgets/combobox
import ../catalog/icon { Icon }
import ../rules/search
import ../rules/tray { Tray }
import ../state/comparison
import ../state/finder
import ../state/message
import ../state/replacement
import ../state/toolbar
import ./glyph { Glyph }
import ./replacing

var last_clicked: Text? = none

pub view Gallery() {
  task show_best_first {
    restart on finder.query, finder.ticked, finder.dots

    Window.scroll("results", 0, 0)
  }

  <section id="gallery" class="gallery" aria-label="Icons">
    <header>
      // It goes above the search, whose suggestions would cover it.
      if replacement.outgoing is some(outgoing) { <replacing.Banner outgoing={outgoing}/> }
      <SearchField/>
      <p class="found" role="status">
        {finder.results.size.with_noun("icon", "icons")}
        if finder.is_ranked_by_shape { ", closest to your sketch first" }
      </p>
      if replacement.outgoing is none {
        <p class="legend">
          "Click an icon to add it to your tray. "
          <icons.Icon name={icons.equal_approximately}/>
          " marks a look-alike of one that's there."
        </p>
      }
    </header>
    <div id="results">
      if finder.results.is_empty() {
        <div class="empty">
          <p>"No icon matches. Try another word, or fewer facets."</p>
          <button on.click={finder.show_all()}>"Show all icons"</button>
        </div>
      }
      <ul>
        for icon in finder.results { <li><Tile icon={icon}/></li> }
      </ul>
    </div>
  </section>
}

view SearchField() {
  live completions = search.completions(finder.results, finder.query)

  <div class="search">
    <icons.Icon class="lens" name={icons.search}/>
    <combobox.Combobox
      id="search"
      class="field"
      aria-label="Search"
      aria-describedby={if replacement.outgoing is none { none } else { "replacing" }}
      placeholder="Search by meaning: delete, new file, upload…"
      no_options=""
      popup_class="completions"
      text={finder.query}
      options={@completions[..min(@completions.size, 5)]}
      on.input={finder.search_for(value)}
      on.pick={finder.search_for(value)}
    >
      view row(completion) { {completion} }
    </combobox.Combobox>
  </div>
}

fn click_tile(name: Text, click_count: Int) {
  // Tray's other methods never lose a pick that's held, or has a label of its own.
  claim never uses Tray.remove

  // A double click counts once. Quick taps on two tiles can be numbered as one, and both count.
  if click_count > 1 and @last_clicked == name { return }
  @last_clicked = name
  if replacement.outgoing is some(outgoing) {
    replacing.finish(outgoing, name)
  } else if toolbar.is_picked(name) {
    kept = toolbar.unpick(name) else return
    reason = match kept.reason_to_stay() {
      some(:hold) => "is held"
      some(:own_label) => "has a label of its own"
      none => panic("a pick with no reason to stay is removed")
    }

    message.show("“{kept.label.text}” {reason}, so you can only remove it in the tray.")
  } else {
    toolbar.add(name)
  }
}

view Tile(icon: Icon) {
  live is_picked = toolbar.is_picked(icon.name)
  live rival = comparison.rival(icon.name)

  <button
    class="plain tile"
    aria-label="Pick {icon.name}"
    aria-pressed={@is_picked}
    data-tip={
      if @rival is some(rival) {
        "Looks like {rival} in your tray"
      } else {
        icon.keywords().join(", ")
      }
    }
    on.click={click_tile(icon.name, event.click_count)}
  >
    <Glyph icon={icon} size={36}/>
    <span class="name">{icon.name}</span>
    if @is_picked { <icons.Icon class="corner" name={icons.check}/> }
    if @rival is not none {
      <icons.Icon class="corner risk" name={icons.equal_approximately}/>
    }
  </button>
}
