// The tray that's being put together, which the browser keeps, and how it's checked.
import json { Json }
import page
import storage
import extra/undo
import ../catalog/icon { Icon, Style }
import ../rules/alternatives { Remedy, alternatives, remedy }
import ../rules/clashes { find_clashes, rival_of }
import ../rules/label { Refusal }
import ../rules/likeness { Strictness, Thumbnail, shrink }
import ../rules/pixels { ToolbarSize }
import ../rules/tray { Pick, ShownPick, Switched, Tray }
import ./finder
import ./last_change

// A first visit starts with a few look-alikes, so that there's something to try.
const sample: List<Text> = [
  "file-plus", "file-minus", "folder", "cloud-up", "cloud-down", "magnifier", "circle-info",
  "clock",
]

data Settings { size: ToolbarSize = :small, strictness: Strictness = :normal }
Settings is Json

pub data Swap { label: Text, before: Icon, after: Icon }

var history = undo.History<Tray>.new()

// These are what Fix all did, if that's the tray's latest change.
pub var swaps: List<Swap> = []

// This is the token of the pick that the gallery is choosing an icon for.
var replacing: Text? = none

live saved = storage.slot("tray", Tray(sample), on.outside_change: after_outside_change())
live settings = storage.slot("settings", Settings {})

pub live tray = @saved.value
pub live size = @settings.value.size
pub live strictness = @settings.value.strictness

// This has every icon, at the chosen size.
pub live catalog = finder.all_icons.map(icon => shrink(icon, @size))
pub live shown_picks = @saved.value.look_up(@catalog)
pub live thumbnails = @shown_picks.map(shown => shown.thumbnail)
pub live warnings = find_clashes(@thumbnails, @strictness)

pub live outgoing =
  @shown_picks.first_where(shown => shown.pick.token == @replacing and not shown.pick.is_held)

pub live can_undo = @history.can_undo()
pub live can_redo = @history.can_redo()

// An open tab keeps its tray if the saved text goes bad, or if a change can't be saved over that.
pub live is_sample_standing_in = @saved.is_unreadable and @saved.found is none

live staying = @thumbnails.filter(thumbnail => thumbnail.icon.name != @outgoing?.pick.name)

live rivals = Map.of(@catalog, entry => (entry.icon.name, rival_of(entry, @staying, @strictness)))

live labels_by_icon = Map.of(@shown_picks, shown => (shown.pick.name, shown.pick.label.text))

live clashing = Set.of(@warnings.flat_map(clash => [
  @shown_picks[clash.first].pick.token,
  @shown_picks[clash.second].pick.token,
]))

// Returns the label of a pick that this icon looks like, apart from one that's being replaced.
pub fn rival(name: Text) -> Text? { @labels_by_icon.get(try (@rivals.get(name) else none)) }

pub fn is_clashing(token: Text) -> Bool { @clashing.has(token) }

pub fn is_picked(name: Text) -> Bool { @saved.value.has_icon(name) }

pub fn offers_for(token: Text) -> List<Thumbnail> {
  place = @shown_picks.find_where(shown => shown.pick.token == token) else return []
  alternatives(@catalog, @thumbnails, place, @strictness)
}

pub fn find_remedy() -> Remedy {
  remedy(@catalog, @thumbnails, @shown_picks.map(shown => shown.pick.is_held), @strictness)
}

pub fn refusal_of(token: Text, typed: Str) -> Refusal? {
  _ = @saved.value.label_for(token, typed) catch refusal { return refusal }
  none
}

pub fn add(name: Text) { change(it => it.add(page.uuid(), name)) }

pub fn rename(token: Text, typed: Str) { change(it => it.rename(token, typed)) }

pub fn set_held(token: Text, is_held: Bool) { change(it => it.set_held(token, is_held)) }

pub fn remove(token: Text) { change(it => it.remove(token)) }

// Removes the pick that has this icon, or else returns it, if it has to stay.
pub fn unpick(name: Text) -> Pick? {
  change(it => it.unpick(name))
  @saved.value.picks.first_where(pick => pick.name == name)
}

pub fn move(token: Text, next: Text?) { change(it => it.move(token, next)) }

// Does nothing if another tab's change has made the offer a bad one.
pub fn swap(token: Text, incoming: Text) {
  change(it => {
    if offers_for(token).any(offer => offer.icon.name == incoming) { it.swap(token, incoming) }
  })
}

pub fn start_replacing(token: Text) {
  catch_up()
  @replacing = token
  if @outgoing is none { stop_replacing() }
}

pub fn stop_replacing() { @replacing = none }

// It's too late if another tab has held the pick, or removed it.
pub type Replacement = replaced | already_picked | too_late

pub fn finish_replacing(incoming: Text) -> Replacement {
  catch_up()
  token = @replacing else return :too_late
  if is_picked(incoming) { return :already_picked }
  change(it => it.swap(token, incoming))
  stop_replacing()
  :replaced
}

// Swaps out every unheld look-alike that has an exact alternative, as one step, and returns how
// many.
pub fn untangle() -> Int {
  made = change(it => {
    it.untangle(@catalog, @strictness)
    swaps_between(@shown_picks, it.look_up(@catalog))
  })

  if not made.is_empty() { @swaps = made }
  made.size
}

fn swaps_between(before: [ShownPick], after: [ShownPick]) -> List<Swap> {
  var made = List<Swap>()
  for place, now in after {
    was = before[place].thumbnail.icon
    if now.pick.name != was.name {
      made.push(Swap { label: now.pick.label.text, before: was, after: now.thumbnail.icon })
    }
  }

  made
}

pub fn switch_style(style: Style) -> Switched { change(it => it.switch_style(@catalog, style)) }

pub fn dismiss_swaps() { @swaps = [] }

pub fn clear() { change(it => it = Tray()) }

pub fn load_sample() { change(it => it = Tray(sample)) }

pub type Direction = back | forward

// Undo is a step back, and Redo a step forward.
pub fn step(direction: Direction) {
  catch_up()
  var restored = copy @saved.value
  has_moved = match direction {
    :back => @history.undo(edit restored)
    :forward => @history.redo(edit restored)
  }

  if has_moved { set_tray(restored) }
}

pub fn set_size(chosen: ToolbarSize) {
  catch_up()
  @settings.change(it => it.size = chosen)
}

pub fn set_strictness(chosen: Strictness) {
  catch_up()
  @settings.change(it => it.strictness = chosen)
}

// A frozen tab misses the news of another's change.
pub fn catch_up() {
  @saved.read_again()
  @settings.read_again()
}

// This is the way to alter the tray. It starts from what any tab saved last, and makes one step of
// Undo, unless the tray ends up as it was. Returns what `make_change` does.
fn change<R: Owned, E>(make_change: fn(edit Tray) -> R fails E) -> R {
  catch_up()
  var changed = copy @saved.value
  outcome = make_change(edit changed)
  if changed != @saved.value {
    @history.record(@saved.value)
    set_tray(changed)
  }

  outcome
}

fn set_tray(changed: Tray) {
  @saved.set(changed)
  last_change.note(:tray)
  after_change()
}

fn after_outside_change() {
  // If the history outlived another tab's change, Undo would erase that change.
  @history.clear()
  after_change()
}

fn after_change() {
  dismiss_swaps()

  // Replace mustn't start up again when its pick is released, or brought back.
  if @outgoing is none { stop_replacing() }
}
