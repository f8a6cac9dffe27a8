// What the browser keeps, and shares between tabs: the tray, its size and the strictness.
import json { Json }
import storage
import ../rules/likeness { Strictness }
import ../rules/pixels { ToolbarSize }
import ../rules/tray { Tray }
import ./history

// A first visit starts with a few look-alikes, so that there's something to try.
internal const sample: List<Text> = [
  "file-plus", "file-minus", "folder", "cloud-up", "cloud-down", "magnifier", "circle-info",
  "clock",
]

data Settings { size: ToolbarSize = :small, strictness: Strictness = :normal }
Settings is Json

live tray_slot =
  storage.slot("tray", Tray(sample), on.outside_change: history.after_outside_change())

live settings_slot = storage.slot("settings", Settings {})

pub live tray = @tray_slot.value
pub live size = @settings_slot.value.size
pub live strictness = @settings_slot.value.strictness

// An open tab keeps its tray if the saved text goes bad, or if a change can't be saved over that.
pub live is_sample_standing_in = @tray_slot.is_unreadable and @tray_slot.found is none

// A frozen tab misses the news of another's change.
pub fn catch_up() {
  @tray_slot.read_again()
  @settings_slot.read_again()
}

// This is for history.stet. Other code alters the tray by `history.change`.
internal fn set_tray(changed: Tray) { @tray_slot.set(changed) }

pub fn set_size(chosen: ToolbarSize) {
  catch_up()
  @settings_slot.change(it => it.size = chosen)
}

pub fn set_strictness(chosen: Strictness) {
  catch_up()
  @settings_slot.change(it => it.strictness = chosen)
}
