// Every change to the tray goes through here, so that it's saved and can be undone.
import extra/undo
import ../rules/tray { Tray }
import ./fix_all
import ./last_change
import ./replacement
import ./saved

var versions = undo.History<Tray>.new()

pub live can_undo = @versions.can_undo()
pub live can_redo = @versions.can_redo()

// Starts from what any tab saved last, and makes one step of Undo, unless the tray ends up as it
// was. Returns what `make_change` does.
internal fn change<R: Owned, E>(make_change: fn(edit Tray) -> R fails E) -> R {
  saved.catch_up()
  var changed = copy saved.tray
  outcome = make_change(edit changed)
  if changed != saved.tray {
    @versions.record(saved.tray)
    save(changed)
  }

  outcome
}

pub type Direction = back | forward

// Undo is a step back, and Redo a step forward.
pub fn step(direction: Direction) {
  saved.catch_up()
  var restored = copy saved.tray
  has_moved = match direction {
    :back => @versions.undo(edit restored)
    :forward => @versions.redo(edit restored)
  }

  if has_moved { save(restored) }
}

fn save(changed: Tray) {
  saved.set_tray(changed)
  last_change.note(:tray)
  after_change()
}

internal fn after_outside_change() {
  // If the history outlived another tab's change, Undo would erase that change.
  @versions.clear()
  after_change()
}

fn after_change() {
  fix_all.dismiss_swaps()
  replacement.stop_if_held_or_gone()
}
