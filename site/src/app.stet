import icons
import widgets/shortcuts { Command }
import widgets/toasts
import widgets/tooltips
import ./state/comparison
import ./state/finder
import ./state/history
import ./state/last_change
import ./state/message
import ./state/saved
import ./state/toolbar
import ./views/export_dialog { ExportDialog }
import ./views/facets { Facets }
import ./views/gallery { Gallery }
import ./views/sketch_pad { SketchPad }
import ./views/tray_panel { TrayPanel }

// Nothing is saved by a tab that hasn't first read what the others saved.
claim before Storage.set(_, _, _) { saved.catch_up called }

// A plain toast can't be taken away, so it could outlast the tray that it speaks of.
claim never uses toasts.show
claim never uses toasts.show_with_button except [message.show]

type Shortcut = search | tray | export | undo | redo

const commands = [
  Command { id: Shortcut.search, label: "Search", keys: "/" },
  Command { id: Shortcut.tray, label: "Go to the tray", keys: "t" },
  Command { id: Shortcut.export, label: "Export", keys: "e" },
  Command {
    id: Shortcut.undo,
    label: "Undo in the sketch or the tray, whichever you changed last",
    keys: "mod+z",
  },
  Command { id: Shortcut.redo, label: "Redo in the same one", keys: "mod+shift+z" },
]

view Page() {
  var is_exporting = false
  var listener = shortcuts.Listener()

  fn run(shortcut: Shortcut) {
    match shortcut {
      :search => Window.focus("search")
      :tray => Window.focus("tray")
      :export => @is_exporting = not toolbar.shown_picks.is_empty()
      :undo if last_change.part == :sketch => finder.undo_sketch()
      :redo if last_change.part == :sketch => finder.redo_sketch()
      :undo => history.step(:back)
      :redo => history.step(:forward)
    }
  }

  <main on.keydown={if @listener.press(event, commands) is some(shortcut) { run(shortcut) }}>
    <Sidebar/>
    <Gallery/>
    <WayToTray/>
    <TrayPanel on.export={run(:export)}/>
    if @is_exporting { <ExportDialog on.close={@is_exporting = false}/> }
    <toasts.ToastList/>
    <tooltips.Tooltips/>
  </main>
}

view Sidebar() {
  <div class="sidebar">
    <header>
      <img src="/favicon.svg" alt="" width="36" height="36"/>
      <h1>"Icons That Stay Distinct"</h1>
    </header>
    <SketchPad/>
    <Facets/>
    <details>
      <summary>"Keyboard shortcuts"</summary>
      <shortcuts.Sheet commands={commands}/>
    </details>
  </div>
}

view WayToTray() {
  <button class="primary to-tray" on.click={Window.scroll_to("tray")}>
    <icons.Icon name={icons.arrow_down}/>
    <span>
      "Tray: {toolbar.shown_picks.size.with_noun("icon", "icons")}, "
      "{comparison.clashes.size.with_noun("pair", "pairs")} alike"
    </span>
  </button>
}
