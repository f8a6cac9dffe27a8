// Finds clearer icons to stand in for one that clashes. `catalog` has a thumbnail of every icon,
// and `thumbnails` has those of the tray's picks, in order.
import ../catalog/icon { Icon, Look }
import ./likeness { Strictness, Thumbnail, clashes_are_mutual, do_clash }

// Lists the icons that could replace the pick at `place`, with the closest in meaning first.
pub fn alternatives(
  catalog: [Thumbnail],
  thumbnails: [Thumbnail],
  place: Int,
  strictness: Strictness,
) -> List<Thumbnail> {
  require 0 <= place < thumbnails.size
  claim every offer in result { share_a_keyword(thumbnails[place].icon, offer.icon) }
  claim every offer in result { is_distinct(offer, thumbnails, place, strictness) }
  claim every offer in result {
    every thumbnail in thumbnails { thumbnail.icon.name != offer.icon.name }
  }

  claim every offer in result { keeps_the_sense(offer.icon, thumbnails[place].icon) }

  // No offer is about something that the old icon wasn't.
  claim every offer in result {
    every word in offer.icon.subject { thumbnails[place].icon.has_keyword(word) }
  }

  // Each comes from the catalog, and none is repeated.
  claim every offer in result { 1 <= result.count_of(offer) <= catalog.count_of(offer) }

  // Nothing that qualifies is held back.
  claim every entry in catalog {
    if keeps_the_sense(entry.icon, thumbnails[place].icon)
        and is_distinct(entry, thumbnails, place, strictness) {
      thumbnails.any(thumbnail => thumbnail.icon.name == entry.icon.name)
        or result.any(offer => offer.icon.name == entry.icon.name)
    }
  }

  original = thumbnails[place].icon
  var offers = catalog.filter(entry => {
    can_stand_for(entry.icon, original)
      and thumbnails.all(thumbnail => thumbnail.icon.name != entry.icon.name)
      and stands_apart(entry, thumbnails, place, strictness)
  })

  offers.sort_by(offer => remoteness(offer.icon, original))
  offers
}

// Sharing just any keyword isn't enough. "Remove file" and "add folder" each share one with
// "add file", and would both mislead in its place. A bare plus wouldn't.
fn can_stand_for(candidate: Icon, original: Icon) -> Bool {
  claim result == keeps_the_sense(candidate, original)

  candidate.meaning.any(word => original.meaning.has(word))
    and candidate.subject.all(word => original.has_keyword(word))
}

pub proof fn looks_make_no_alternative(
  candidate: Icon,
  original: Icon,
  first: Look?,
  second: Look?,
) {
  claim can_stand_for(Icon { ..candidate, look: first }, Icon { ..original, look: second })
    == can_stand_for(candidate, original)
}

fn stands_apart(
  candidate: Thumbnail,
  thumbnails: [Thumbnail],
  place: Int,
  strictness: Strictness,
) -> Bool {
  claim result == is_distinct(candidate, thumbnails, place, strictness)

  for other, thumbnail in thumbnails {
    if other != place and do_clash(candidate, thumbnail, strictness) { return false }
  }

  true
}

// The best stand-in keeps the most of the meaning, then of the subject, and then keeps the style.
fn remoteness(candidate: Icon, original: Icon) -> (Int, Int, Bool) {
  lost_meaning = original.meaning.count(word => not candidate.has_keyword(word))
  lost_subject = original.subject.count(word => not candidate.has_keyword(word))
  (lost_meaning, lost_subject, candidate.is_solid() != original.is_solid())
}

pub fn shared_keywords(first: Icon, second: Icon) -> List<Text> {
  first.keywords().filter(word => second.has_keyword(word))
}

// An exact alternative says all that the original did, in the same style.
pub fn is_exact(candidate: Icon, original: Icon) -> Bool {
  claim result == loses_nothing(candidate, original)

  lost_keywords(candidate, original).is_empty() and candidate.is_solid() == original.is_solid()
}

pub fn lost_keywords(candidate: Icon, original: Icon) -> List<Text> {
  original.keywords().filter(word => not candidate.has_keyword(word))
}

// What could be done about the pairs that clash.
pub type Remedy = release_for_exact(place: Int) | choose_by_hand | release | no_swap

// Names the first held pick that clashes and has an exact alternative. If there's none, it goes by
// which of the picks that clash have any alternative.
pub fn remedy(
  catalog: [Thumbnail],
  thumbnails: [Thumbnail],
  is_held: [Bool],
  strictness: Strictness,
) -> Remedy {
  require is_held.size == thumbnails.size
  spec are_held_settled = every place in 0..thumbnails.size {
    not is_held[place] or is_settled(catalog, thumbnails, place, strictness)
  }

  // No other advice is given while a release would bring an exact alternative.
  claim (result is not :release_for_exact(_)) == are_held_settled
  claim if result is :release_for_exact(first) {
    0 <= first < thumbnails.size
      and is_held[first]
      and not is_settled(catalog, thumbnails, first, strictness)
      and every place in 0..first {
        not is_held[place] or is_settled(catalog, thumbnails, place, strictness)
      }
  }

  claim (result == :choose_by_hand)
    == (are_held_settled and any place in 0..thumbnails.size {
      not is_held[place] and can_be_mended(catalog, thumbnails, place, strictness)
    })

  claim (result != :no_swap)
    == any place in 0..thumbnails.size { can_be_mended(catalog, thumbnails, place, strictness) }

  for place, thumbnail in thumbnails {
    if not is_held[place] or stands_apart(thumbnail, thumbnails, place, strictness) { continue }
    offers = alternatives(catalog, thumbnails, place, strictness)
    if offers.any(offer => is_exact(offer.icon, thumbnail.icon)) {
      return :release_for_exact(place)
    }
  }

  var would_release_help = false
  for place, thumbnail in thumbnails {
    if is_held[place] and would_release_help { continue }
    if stands_apart(thumbnail, thumbnails, place, strictness) { continue }
    if alternatives(catalog, thumbnails, place, strictness).is_empty() { continue }
    if not is_held[place] { return :choose_by_hand }
    would_release_help = true
  }

  if would_release_help { :release } else { :no_swap }
}

// Swaps each unheld pick that clashes for an exact alternative, until none that clashes has one. It
// starts from the end, so that of two look-alikes it's the earlier that stays.
pub fn untangled(
  catalog: [Thumbnail],
  thumbnails: [Thumbnail],
  is_held: [Bool],
  strictness: Strictness,
) -> List<Thumbnail> {
  require is_held.size == thumbnails.size
  claim is_fair_repair(result, thumbnails, catalog, strictness)
  claim every place, thumbnail in thumbnails {
    if is_held[place] { identical(result[place], thumbnail) }
  }

  claim every place in 0..result.size {
    is_held[place] or is_settled(catalog, result, place, strictness)
  }

  claim terminates

  // No pick loses a keyword, or changes its style.
  claim every place, thumbnail in thumbnails {
    every word in thumbnail.icon.meaning + thumbnail.icon.subject {
      result[place].icon.meaning.has(word) or result[place].icon.subject.has(word)
    }
  }

  claim every place, thumbnail in thumbnails {
    result[place].icon.is_solid() == thumbnail.icon.is_solid()
  }

  // The tray would drop a repeat, and so lose an icon.
  claim if has_no_repeats(thumbnails) { has_no_repeats(result) }

  var repaired: List<Thumbnail> = thumbnails
  spec var is_original = thumbnails.map(_ => true)

  // An icon that's swapped out may have been all that blocked another's alternative.
  loop {
    invariant is_under_way(repaired, thumbnails, is_original, catalog, strictness)
    invariant every kept, thumbnail in thumbnails {
      if is_held[kept] { identical(repaired[kept], thumbnail) }
    }

    decreases is_original.count_of(true)

    spec originals = is_original.count_of(true)
    var has_swapped = false
    for place in reverse 0..thumbnails.size {
      invariant is_under_way(repaired, thumbnails, is_original, catalog, strictness)
      invariant every kept, thumbnail in thumbnails {
        if is_held[kept] { identical(repaired[kept], thumbnail) }
      }

      invariant is_original.count_of(true) <= originals - if has_swapped { 1 } else { 0 }
      invariant has_swapped or every done in place + 1..thumbnails.size {
        is_held[done] or is_settled(catalog, repaired, done, strictness)
      }

      if is_held[place] or stands_apart(repaired[place], repaired, place, strictness) { continue }
      offers = alternatives(catalog, repaired, place, strictness)
      exact = offers.find_where(offer => is_exact(offer.icon, repaired[place].icon))
      prove if exact is none { is_settled(catalog, repaired, place, strictness) }
      best = offers[exact else continue]
      proof a_swap_is_fair(repaired, thumbnails, catalog, place, best, strictness)
      repaired[place] = best
      has_swapped = true
      spec is_original = is_original.with_item_at(place, false)
    }

    if not has_swapped { return repaired }
  }
}

// A repair is still fair once an icon that clashes has given way to an exact alternative.
proof fn a_swap_is_fair(
  repaired: [Thumbnail],
  thumbnails: [Thumbnail],
  catalog: [Thumbnail],
  place: Int,
  best: Thumbnail,
  strictness: Strictness,
) {
  require is_fair_repair(repaired, thumbnails, catalog, strictness)
  require 0 <= place < thumbnails.size
    and not is_distinct(repaired[place], repaired, place, strictness)
  require catalog.count_of(best) > 0 and is_alternative(best, repaired, place, strictness)
  require loses_nothing(best.icon, repaired[place].icon)
  claim is_fair_repair(repaired.with_item_at(place, best), thumbnails, catalog, strictness)

  // This swap can't spoil an earlier one, since a clash goes both ways.
  claim every other, thumbnail in repaired {
    other == place or not do_clash(thumbnail, best, strictness)
  }

  prove every thumbnail in repaired {
    do_clash(thumbnail, best, strictness) == do_clash(best, thumbnail, strictness)
  } by {
    clashes_are_mutual(thumbnail, best, strictness)
  }

  // No icon that was swapped in clashes, so this clash was there from the start.
  prove identical(repaired[place], thumbnails[place])
}

spec fn share_a_keyword(first: Icon, second: Icon) -> Bool {
  any word in second.meaning { first.meaning.has(word) }
}

// They share a word of their meanings. If the candidate has a subject, each word of that is also a
// keyword of the original, of either kind.
spec fn keeps_the_sense(candidate: Icon, original: Icon) -> Bool {
  share_a_keyword(original, candidate)
    and every word in candidate.subject { original.meaning.has(word) or original.subject.has(word) }
}

// The candidate has every keyword of the original, of either kind, and the same style.
spec fn loses_nothing(candidate: Icon, original: Icon) -> Bool {
  candidate.is_solid() == original.is_solid()
    and every word in original.meaning + original.subject {
      candidate.meaning.has(word) or candidate.subject.has(word)
    }
}

// Whether `candidate` clashes with none of the picks, apart from the one at `place`.
spec fn is_distinct(
  candidate: Thumbnail,
  thumbnails: [Thumbnail],
  place: Int,
  strictness: Strictness,
) -> Bool {
  every other in 0..thumbnails.size {
    other == place or not do_clash(candidate, thumbnails[other], strictness)
  }
}

// Each icon is as it was, or else it clashed, and has given way to an exact alternative.
spec fn is_fair_repair(
  after: [Thumbnail],
  before: [Thumbnail],
  catalog: [Thumbnail],
  strictness: Strictness,
) -> Bool {
  after.size == before.size and every place in 0..before.size {
    identical(after[place], before[place])
      or (not is_distinct(before[place], before, place, strictness)
        and catalog.count_of(after[place]) > 0
        and keeps_the_sense(after[place].icon, before[place].icon)
        and loses_nothing(after[place].icon, before[place].icon)
        and is_distinct(after[place], after, place, strictness))
  }
}

spec fn is_alternative(
  entry: Thumbnail,
  thumbnails: [Thumbnail],
  place: Int,
  strictness: Strictness,
) -> Bool {
  require 0 <= place < thumbnails.size

  keeps_the_sense(entry.icon, thumbnails[place].icon)
    and is_distinct(entry, thumbnails, place, strictness)
    and not thumbnails.any(thumbnail => thumbnail.icon.name == entry.icon.name)
}

// The pick at `place` clashes, and has an alternative.
spec fn can_be_mended(
  catalog: [Thumbnail],
  thumbnails: [Thumbnail],
  place: Int,
  strictness: Strictness,
) -> Bool {
  require 0 <= place < thumbnails.size

  not is_distinct(thumbnails[place], thumbnails, place, strictness)
    and any entry in catalog { is_alternative(entry, thumbnails, place, strictness) }
}

// The pick at `place` clashes with nothing, or else it has no exact alternative.
spec fn is_settled(
  catalog: [Thumbnail],
  thumbnails: [Thumbnail],
  place: Int,
  strictness: Strictness,
) -> Bool {
  require 0 <= place < thumbnails.size

  is_distinct(thumbnails[place], thumbnails, place, strictness) or every entry in catalog {
    not is_alternative(entry, thumbnails, place, strictness)
      or not loses_nothing(entry.icon, thumbnails[place].icon)
  }
}

spec fn has_no_repeats(thumbnails: [Thumbnail]) -> Bool {
  every later in 0..thumbnails.size {
    every earlier in 0..later { thumbnails[earlier].icon.name != thumbnails[later].icon.name }
  }
}

// What's true between swaps. An icon that was swapped in never clashes, so it's never swapped out.
spec fn is_under_way(
  repaired: [Thumbnail],
  thumbnails: [Thumbnail],
  is_original: [Bool],
  catalog: [Thumbnail],
  strictness: Strictness,
) -> Bool {
  is_fair_repair(repaired, thumbnails, catalog, strictness)
    and (has_no_repeats(repaired) or not has_no_repeats(thumbnails))
    and is_original.size == thumbnails.size
    and every place, thumbnail in repaired {
      is_original[place] or is_distinct(thumbnail, repaired, place, strictness)
    }
}
