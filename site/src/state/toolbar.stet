// The tray that's being put together, and how it's checked.
import page
import ../catalog/icon { Icon, Style }
import ../rules/alternatives { Remedy, alternatives, remedy }
import ../rules/clashes { find_clashes, rival_of }
import ../rules/label { Refusal }
import ../rules/likeness { Thumbnail, shrink }
import ../rules/tray { Pick, ShownPick, Switched, Tray }
import ./finder
import ./history
import ./saved

pub data Swap { label: Text, before: Icon, after: Icon }

// These are what Fix all did, if that's the tray's latest change.
pub var swaps: List<Swap> = []

// This is the token of the pick that the gallery is choosing an icon for.
var replacing: Text? = none

// This has every icon, at the chosen size.
pub live catalog = finder.all_icons.map(icon => shrink(icon, saved.size))
pub live shown_picks = saved.tray.look_up(@catalog)
pub live thumbnails = @shown_picks.map(shown => shown.thumbnail)
pub live warnings = find_clashes(@thumbnails, saved.strictness)

pub live outgoing =
  @shown_picks.first_where(shown => shown.pick.token == @replacing and not shown.pick.is_held)

live staying = @thumbnails.filter(thumbnail => thumbnail.icon.name != @outgoing?.pick.name)

live rivals =
  Map.of(@catalog, entry => (entry.icon.name, rival_of(entry, @staying, saved.strictness)))

live labels_by_icon = Map.of(@shown_picks, shown => (shown.pick.name, shown.pick.label.text))

live clashing = Set.of(@warnings.flat_map(clash => [
  @shown_picks[clash.first].pick.token,
  @shown_picks[clash.second].pick.token,
]))

// Returns the label of a pick that this icon looks like, apart from one that's being replaced.
pub fn rival(name: Text) -> Text? { @labels_by_icon.get(try (@rivals.get(name) else none)) }

pub fn is_clashing(token: Text) -> Bool { @clashing.has(token) }

pub fn is_picked(name: Text) -> Bool { saved.tray.has_icon(name) }

pub fn offers_for(token: Text) -> List<Thumbnail> {
  place = @shown_picks.find_where(shown => shown.pick.token == token) else return []
  alternatives(@catalog, @thumbnails, place, saved.strictness)
}

pub fn find_remedy() -> Remedy {
  remedy(@catalog, @thumbnails, @shown_picks.map(shown => shown.pick.is_held), saved.strictness)
}

pub fn refusal_of(token: Text, typed: Str) -> Refusal? {
  _ = saved.tray.label_for(token, typed) catch refusal { return refusal }
  none
}

pub fn add(name: Text) { history.change(it => it.add(page.uuid(), name)) }

pub fn rename(token: Text, typed: Str) { history.change(it => it.rename(token, typed)) }

pub fn set_held(token: Text, is_held: Bool) { history.change(it => it.set_held(token, is_held)) }

pub fn remove(token: Text) { history.change(it => it.remove(token)) }

// Removes the pick that has this icon, or else returns it, if it has to stay.
pub fn unpick(name: Text) -> Pick? {
  history.change(it => it.unpick(name))
  saved.tray.picks.first_where(pick => pick.name == name)
}

pub fn move(token: Text, next: Text?) { history.change(it => it.move(token, next)) }

// Does nothing if another tab's change has made the offer a bad one.
pub fn swap(token: Text, incoming: Text) {
  history.change(it => {
    if offers_for(token).any(offer => offer.icon.name == incoming) { it.swap(token, incoming) }
  })
}

pub fn start_replacing(token: Text) {
  saved.catch_up()
  @replacing = token
  if @outgoing is none { stop_replacing() }
}

pub fn stop_replacing() { @replacing = none }

// It's too late if another tab has held the pick, or removed it.
pub type Replacement = replaced | already_picked | too_late

pub fn finish_replacing(incoming: Text) -> Replacement {
  saved.catch_up()
  token = @replacing else return :too_late
  if is_picked(incoming) { return :already_picked }
  history.change(it => it.swap(token, incoming))
  stop_replacing()
  :replaced
}

// Swaps out every unheld look-alike that has an exact alternative, as one step, and returns how
// many.
pub fn untangle() -> Int {
  made = history.change(it => {
    it.untangle(@catalog, saved.strictness)
    swaps_between(@shown_picks, it.look_up(@catalog))
  })

  if not made.is_empty() { @swaps = made }
  made.size
}

fn swaps_between(before: [ShownPick], after: [ShownPick]) -> List<Swap> {
  var made = List<Swap>()
  for place, now in after {
    was = before[place].thumbnail.icon
    if now.pick.name != was.name {
      made.push(Swap { label: now.pick.label.text, before: was, after: now.thumbnail.icon })
    }
  }

  made
}

pub fn switch_style(style: Style) -> Switched {
  history.change(it => it.switch_style(@catalog, style))
}

pub fn dismiss_swaps() { @swaps = [] }

pub fn clear() { history.change(it => it = Tray()) }

pub fn load_sample() { history.change(it => it = Tray(saved.sample)) }

internal fn after_change() {
  dismiss_swaps()

  // Replace mustn't start up again when its pick is released, or brought back.
  if @outgoing is none { stop_replacing() }
}
