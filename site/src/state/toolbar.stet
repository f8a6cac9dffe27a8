// The tray's picks as the page shows them, and the everyday changes to them.
import page
import ../catalog/icon { Style }
import ../rules/label { Refusal }
import ../rules/likeness { shrink }
import ../rules/pick { Pick }
import ../rules/tray { Switched, Tray }
import ./finder
import ./history
import ./saved

// This has every icon, at the chosen size.
internal live catalog = finder.all_icons.map(icon => shrink(icon, saved.size))

pub live shown_picks = saved.tray.look_up(@catalog)
pub live thumbnails = @shown_picks.map(shown => shown.thumbnail)

pub fn is_picked(name: Text) -> Bool { saved.tray.has_icon(name) }

pub fn refusal_of(token: Text, typed: Str) -> Refusal? {
  _ = saved.tray.label_for(token, typed) catch refusal { return refusal }
  none
}

pub fn add(name: Text) { history.change(it => it.add(page.uuid(), name)) }

pub fn rename(token: Text, typed: Str) { history.change(it => it.rename(token, typed)) }

pub fn set_held(token: Text, is_held: Bool) { history.change(it => it.set_held(token, is_held)) }

pub fn remove(token: Text) { history.change(it => it.remove(token)) }

// Removes the pick that has this icon, or else returns it, if it has to stay.
pub fn unpick(name: Text) -> Pick? {
  history.change(it => it.unpick(name))
  saved.tray.picks.first_where(pick => pick.name == name)
}

pub fn move(token: Text, next: Text?) { history.change(it => it.move(token, next)) }

pub fn switch_style(style: Style) -> Switched {
  history.change(it => it.switch_style(@catalog, style))
}

pub fn clear() { history.change(it => it = Tray()) }

pub fn load_sample() { history.change(it => it = Tray(saved.sample)) }
