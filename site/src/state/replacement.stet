// Replace, which gives a pick the next icon that's clicked in the gallery.
import ./history
import ./saved
import ./toolbar

// This is the token of the pick that the gallery is choosing an icon for.
var token: Text? = none

pub live outgoing =
  toolbar.shown_picks.first_where(shown => shown.pick.token == @token and not shown.pick.is_held)

pub fn start(token: Text) {
  saved.catch_up()
  @token = token
  stop_if_held_or_gone()
}

pub fn stop() { @token = none }

// Without this, Replace would start up again when its pick was released, or brought back.
internal fn stop_if_held_or_gone() {
  if @outgoing is none { stop() }
}

// It's too late if another tab has held the pick, or removed it.
pub type Outcome = replaced | already_picked | too_late

pub fn finish(incoming: Text) -> Outcome {
  saved.catch_up()
  replaced = @token else return :too_late
  if toolbar.is_picked(incoming) { return :already_picked }
  history.change(it => it.swap(replaced, incoming))
  stop()
  :replaced
}
