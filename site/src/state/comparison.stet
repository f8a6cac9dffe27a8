// Which picks clash, which of the gallery's icons would, and what's offered in a pick's place.
import ../rules/alternatives { alternatives }
import ../rules/clashes as clash_rules { find_clashes, rival_of }
import ../rules/likeness { Thumbnail }
import ./history
import ./replacement
import ./saved
import ./toolbar

pub live clashes = find_clashes(toolbar.thumbnails, saved.strictness)

live clashing_tokens = Set.of(@clashes.flat_map(clash => [
  toolbar.shown_picks[clash.first].pick.token,
  toolbar.shown_picks[clash.second].pick.token,
]))

live staying =
  toolbar.thumbnails.filter(thumbnail => thumbnail.icon.name != replacement.outgoing?.pick.name)

live rivals =
  Map.of(toolbar.catalog, entry => (entry.icon.name, rival_of(entry, @staying, saved.strictness)))

live labels_by_icon = Map.of(toolbar.shown_picks, shown => (shown.pick.name, shown.pick.label.text))

pub fn is_clashing(token: Text) -> Bool { @clashing_tokens.has(token) }

// Returns the label of a pick that this icon looks like, apart from one that's being replaced.
pub fn rival(name: Text) -> Text? { @labels_by_icon.get(try (@rivals.get(name) else none)) }

pub fn offers_for(token: Text) -> List<Thumbnail> {
  place = toolbar.shown_picks.find_where(shown => shown.pick.token == token) else return []
  alternatives(toolbar.catalog, toolbar.thumbnails, place, saved.strictness)
}

// Does nothing if another tab's change has made the offer a bad one.
pub fn take_offer(token: Text, incoming: Text) {
  history.change(it => {
    if offers_for(token).any(offer => offer.icon.name == incoming) { it.swap(token, incoming) }
  })
}
