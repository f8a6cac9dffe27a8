// Fix all, which swaps look-alikes for exact alternatives.
import ./alternatives {
  alternatives, is_alternative, is_distinct, is_exact, keeps_the_sense, loses_nothing, stands_apart,
}
import ./likeness { Strictness, Thumbnail, clashes_are_mutual, do_clash }
import ./pick { ShownPick }

// Swaps each unheld pick that clashes for an exact alternative, until none that clashes has one. It
// starts from the end, so that of two look-alikes it's the earlier that stays. Returns the
// thumbnail that each pick ends up with.
pub fn fix_all(
  catalog: [Thumbnail],
  shown_picks: [ShownPick],
  strictness: Strictness,
) -> List<Thumbnail> {
  spec before = shown_picks.map(shown => shown.thumbnail)
  claim is_fair_fix(result, before, catalog, strictness)
  claim every place, shown in shown_picks {
    if shown.pick.is_held { identical(result[place], shown.thumbnail) }
  }

  claim every place in 0..result.size {
    shown_picks[place].pick.is_held or is_settled(catalog, result, place, strictness)
  }

  claim terminates

  // No pick loses a keyword, or changes its style.
  claim every place, thumbnail in before {
    every word in thumbnail.icon.meaning + thumbnail.icon.subject {
      result[place].icon.meaning.has(word) or result[place].icon.subject.has(word)
    }
  }

  claim every place, thumbnail in before {
    result[place].icon.is_solid() == thumbnail.icon.is_solid()
  }

  // The tray would drop a repeat, and so lose an icon.
  claim if has_no_repeats(before) { has_no_repeats(result) }

  var fixed = shown_picks.map(shown => shown.thumbnail)
  spec var is_original = before.map(_ => true)

  // An icon that's swapped out may have been all that blocked another's alternative.
  loop {
    invariant is_under_way(fixed, before, is_original, catalog, strictness)
    invariant every kept, shown in shown_picks {
      if shown.pick.is_held { identical(fixed[kept], shown.thumbnail) }
    }

    decreases is_original.count_of(true)

    spec originals = is_original.count_of(true)
    var has_swapped = false
    for place in reverse 0..shown_picks.size {
      invariant is_under_way(fixed, before, is_original, catalog, strictness)
      invariant every kept, shown in shown_picks {
        if shown.pick.is_held { identical(fixed[kept], shown.thumbnail) }
      }

      invariant is_original.count_of(true) <= originals - if has_swapped { 1 } else { 0 }
      invariant has_swapped or every done in place + 1..before.size {
        shown_picks[done].pick.is_held or is_settled(catalog, fixed, done, strictness)
      }

      if shown_picks[place].pick.is_held or stands_apart(fixed[place], fixed, place, strictness) {
        continue
      }

      offers = alternatives(catalog, fixed, place, strictness)
      exact = offers.find_where(offer => is_exact(offer.icon, fixed[place].icon))
      prove if exact is none { is_settled(catalog, fixed, place, strictness) }
      best = offers[exact else continue]
      proof a_swap_is_fair(fixed, before, catalog, place, best, strictness)
      fixed[place] = best
      has_swapped = true
      spec is_original = is_original.with_item_at(place, false)
    }

    if not has_swapped { return fixed }
  }
}

// Each icon is as it was, or else it clashed, and has given way to an exact alternative.
spec fn is_fair_fix(
  after: [Thumbnail],
  before: [Thumbnail],
  catalog: [Thumbnail],
  strictness: Strictness,
) -> Bool {
  after.size == before.size and every place in 0..before.size {
    identical(after[place], before[place])
      or (not is_distinct(before[place], before, place, strictness)
        and catalog.count_of(after[place]) > 0
        and keeps_the_sense(after[place].icon, before[place].icon)
        and loses_nothing(after[place].icon, before[place].icon)
        and is_distinct(after[place], after, place, strictness))
  }
}

// The pick at `place` clashes with nothing, or else it has no exact alternative.
internal spec fn is_settled(
  catalog: [Thumbnail],
  thumbnails: [Thumbnail],
  place: Int,
  strictness: Strictness,
) -> Bool {
  require 0 <= place < thumbnails.size

  is_distinct(thumbnails[place], thumbnails, place, strictness) or every entry in catalog {
    not is_alternative(entry, thumbnails, place, strictness)
      or not loses_nothing(entry.icon, thumbnails[place].icon)
  }
}

spec fn has_no_repeats(thumbnails: [Thumbnail]) -> Bool {
  every later in 0..thumbnails.size {
    every earlier in 0..later { thumbnails[earlier].icon.name != thumbnails[later].icon.name }
  }
}

// What's true between swaps. An icon that was swapped in never clashes, so it's never swapped out.
spec fn is_under_way(
  fixed: [Thumbnail],
  before: [Thumbnail],
  is_original: [Bool],
  catalog: [Thumbnail],
  strictness: Strictness,
) -> Bool {
  is_fair_fix(fixed, before, catalog, strictness)
    and (has_no_repeats(fixed) or not has_no_repeats(before))
    and is_original.size == before.size
    and every place, thumbnail in fixed {
      is_original[place] or is_distinct(thumbnail, fixed, place, strictness)
    }
}

// A fix is still fair once an icon that clashes has given way to an exact alternative.
proof fn a_swap_is_fair(
  fixed: [Thumbnail],
  before: [Thumbnail],
  catalog: [Thumbnail],
  place: Int,
  best: Thumbnail,
  strictness: Strictness,
) {
  require is_fair_fix(fixed, before, catalog, strictness)
  require 0 <= place < before.size and not is_distinct(fixed[place], fixed, place, strictness)
  require catalog.count_of(best) > 0 and is_alternative(best, fixed, place, strictness)
  require loses_nothing(best.icon, fixed[place].icon)
  claim is_fair_fix(fixed.with_item_at(place, best), before, catalog, strictness)

  // This swap can't spoil an earlier one, since a clash goes both ways.
  claim every other, thumbnail in fixed {
    other == place or not do_clash(thumbnail, best, strictness)
  }

  prove every thumbnail in fixed {
    do_clash(thumbnail, best, strictness) == do_clash(best, thumbnail, strictness)
  } by {
    clashes_are_mutual(thumbnail, best, strictness)
  }

  // No icon that was swapped in clashes, so this clash was there from the start.
  prove identical(fixed[place], before[place])
}
