import browser
import icons
import extra/code_view
import widgets/dialog
import widgets/tabs
import ../rules/export { Format, svg_text }
import ../state/comparison
import ../state/saved
import ../state/toolbar
import ./glyph { Glyph }
import ./tool_button { ToolButton }

const sprite_advice = "Put this in a web page as it is, since it takes no room. "
  + "Don't hide it, or solid icons will lose their details."

// There's no first pick if the tray is emptied while the dialog is open.
fn advice(format: Format, first_id: Text?, pixels: Int) -> Text {
  match (format, first_id) {
    (:strip, _) => "The icons side by side, each in a named group, to paste into a drawing program."
    (:sprite, some(id)) => "{sprite_advice} Draw an icon with "
      + "<svg width=\"{pixels}\" height=\"{pixels}\"><use href=\"#{id}\"/></svg>."
    (:sprite, none) => "{sprite_advice} Draw an icon by its id."
  }
}

pub view ExportDialog(on.close) {
  var format = Format.strip
  live text = svg_text(toolbar.shown_picks, @format)
  live file_name = "icons-{@format.name}.svg"

  <dialog.Dialog class="export" aria-label="Export the tray" on.close={on.close()}>
    <div class="content">
      <header>
        <h2>"Export {toolbar.shown_picks.size.with_noun("icon", "icons")}"</h2>
        <ToolButton label="Close" icon={icons.x} on.click={on.close()}/>
      </header>
      <div class="lineup">
        for thumbnail in toolbar.thumbnails key thumbnail.icon.name {
          <Glyph icon={thumbnail.icon} size={24}/>
        }
      </div>
      if not comparison.clashes.is_empty() {
        <p class="caution">
          "{comparison.clashes.size.with_noun("pair still looks", "pairs still look")} alike at {saved.size.pixels} px."
        </p>
      }
      <tabs.Tabs
        id="formats"
        aria-label="Format"
        items={Format.all}
        selected={@format}
        on.select={@format = value}
      >
        view label(choice) { {choice.label} }
      </tabs.Tabs>
      <tabs.Panel id="formats">
        <p class="advice">
          {advice(@format, toolbar.shown_picks.first()?.pick.label.id, saved.size.pixels)}
        </p>
        <code_view.Code text={@text} language="xml" title={@file_name}/>
      </tabs.Panel>
      <footer>
        <button class="primary" autofocus on.click={Files.download(File([@text], @file_name))}>
          <icons.Icon name={icons.download}/>"Download"
        </button>
      </footer>
    </div>
  </dialog.Dialog>
}
