// Chooses what Fix all advises, when it leaves pairs that clash.
import ./alternatives { alternatives, is_alternative, is_distinct, is_exact, stands_apart }
import ./fix_all { is_settled }
import ./likeness { Strictness, Thumbnail }
import ./pick { ShownPick }

// What could be done about the pairs that clash.
pub type Advice = release_for_exact(place: Int) | choose_by_hand | release | no_swap

// Names the first held pick that clashes and has an exact alternative. If there's none, it goes by
// which of the picks that clash have any alternative.
pub fn advice_for(
  catalog: [Thumbnail],
  shown_picks: [ShownPick],
  strictness: Strictness,
) -> Advice {
  spec in_tray = shown_picks.map(shown => shown.thumbnail)
  spec are_held_settled = every place in 0..shown_picks.size {
    not shown_picks[place].pick.is_held or is_settled(catalog, in_tray, place, strictness)
  }

  // No other advice is given while a release would bring an exact alternative.
  claim (result is not :release_for_exact(_)) == are_held_settled
  claim if result is :release_for_exact(first) {
    0 <= first < shown_picks.size
      and shown_picks[first].pick.is_held
      and not is_settled(catalog, in_tray, first, strictness)
      and every place in 0..first {
        not shown_picks[place].pick.is_held or is_settled(catalog, in_tray, place, strictness)
      }
  }

  claim (result == :choose_by_hand)
    == (are_held_settled and any place in 0..shown_picks.size {
      not shown_picks[place].pick.is_held and can_be_swapped(catalog, in_tray, place, strictness)
    })

  claim (result != :no_swap)
    == any place in 0..shown_picks.size { can_be_swapped(catalog, in_tray, place, strictness) }

  thumbnails = shown_picks.map(shown => shown.thumbnail)
  for place, shown in shown_picks {
    if not shown.pick.is_held or stands_apart(shown.thumbnail, thumbnails, place, strictness) {
      continue
    }

    offers = alternatives(catalog, thumbnails, place, strictness)
    if offers.any(offer => is_exact(offer.icon, shown.thumbnail.icon)) {
      return :release_for_exact(place)
    }
  }

  var would_release_help = false
  for place, shown in shown_picks {
    if shown.pick.is_held and would_release_help { continue }
    if stands_apart(shown.thumbnail, thumbnails, place, strictness) { continue }
    if alternatives(catalog, thumbnails, place, strictness).is_empty() { continue }
    if not shown.pick.is_held { return :choose_by_hand }
    would_release_help = true
  }

  if would_release_help { :release } else { :no_swap }
}

// The pick at `place` clashes, and has an alternative.
spec fn can_be_swapped(
  catalog: [Thumbnail],
  thumbnails: [Thumbnail],
  place: Int,
  strictness: Strictness,
) -> Bool {
  require 0 <= place < thumbnails.size

  not is_distinct(thumbnails[place], thumbnails, place, strictness)
    and any entry in catalog { is_alternative(entry, thumbnails, place, strictness) }
}
