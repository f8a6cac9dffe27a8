// Choosing another icon for a pick, from the gallery.
import browser
import ../rules/pick { ShownPick }
import ../state/message
import ../state/replacement
import ./chip { focus_pick }
import ./glyph { Glyph }

pub fn start(token: Text) {
  replacement.start(token)
  if replacement.outgoing is none { return }

  // On a phone, the gallery is a screen away from the tray.
  Window.focus("search")
  Window.scroll_to("gallery")
}

fn cancel() {
  focus_pick(replacement.outgoing?.pick.token else return)
  replacement.stop()
}

// A plain handler would miss Escape whenever a tile's tooltip shows, since that takes the key
// first.
fn listen_for_escape() {
  window.on_keydown(
    press => if press.key == "Escape" and not is_escape_taken() { cancel() },
    capture: true,
  )
}

// Escape closes a dialog, a menu, the search's suggestions or a label's form before it ends
// Replace.
fn is_escape_taken() -> Bool {
  document.query_selector("dialog, [role=menu], .completions [role=option], form:focus-within")
    is not none
}

pub fn finish(outgoing: ShownPick, incoming: Text) {
  match replacement.finish(incoming) {
    :replaced => focus_pick(outgoing.pick.token)
    :already_picked =>
      message.show("{incoming} is already in the tray. Choose another icon.", kind: :warning)
    :too_late => message.show(
      "“{outgoing.pick.label.text}” was held or removed in another tab, so it wasn't replaced.",
      kind: :warning,
    )
  }
}

pub view Banner(outgoing: ShownPick) {
  <div class="replacing" on.mount={listen_for_escape()}>
    <Glyph icon={outgoing.thumbnail.icon} size={22}/>
    <p id="replacing" role="status">"Choose an icon for " <b>{outgoing.pick.label.text}</b></p>
    <button class="small" on.click={cancel()}>"Cancel"</button>
  </div>
}
