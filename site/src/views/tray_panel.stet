import icons
import extra/sortable { Sortable }
import ../state/history
import ../state/saved
import ../state/toolbar
import ./chip { Chip }
import ./clash_list { ClashList }
import ./preview { Preview }
import ./style_switch { StyleSwitch }
import ./tool_button { ToolButton }

pub view TrayPanel(on.export) {
  <aside id="tray" aria-label="Tray" tabindex="-1">
    <header>
      <h2>"Tray · {toolbar.shown_picks.size.with_noun("icon", "icons")}"</h2>
      <ToolButton
        label="Undo"
        icon={icons.undo_2}
        disabled={not history.can_undo}
        on.click={history.step(:back)}
      />
      <ToolButton
        label="Redo"
        icon={icons.redo_2}
        disabled={not history.can_redo}
        on.click={history.step(:forward)}
      />
      <ToolButton
        label="Empty the tray"
        icon={icons.trash_2}
        disabled={toolbar.shown_picks.is_empty()}
        on.click={toolbar.clear()}
      />
      <button class="primary" disabled={toolbar.shown_picks.is_empty()} on.click={on.export()}>
        "Export SVG"
      </button>
    </header>
    if saved.is_sample_standing_in {
      <p class="alert warning" role="alert">
        "Your saved tray couldn't be read. This is the sample."
      </p>
    }
    if toolbar.shown_picks.is_empty() {
      <div class="empty">
        <p>
          "Pick icons from the gallery. They'll shrink to toolbar size here, and any that look alike will be flagged."
        </p>
        <button on.click={toolbar.load_sample()}>"Load a sample toolbar"</button>
      </div>
    } else {
      <Preview/>
      <StyleSwitch/>
      <Picks/>
      <ClashList/>
    }
  </aside>
}

view Picks() {
  <Sortable
    class="picks"
    items={toolbar.shown_picks}
    id={shown => shown.pick.token}
    name={shown => shown.pick.label.text}
    label="Picked icons"
    flow={:across}
    on.move={toolbar.move(value.id, value.before)}
  >
    view row(shown) { <Chip shown={shown}/> }
  </Sortable>
}
