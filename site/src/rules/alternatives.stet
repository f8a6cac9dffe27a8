// Finds clearer icons to stand in for one that clashes. `catalog` has a thumbnail of every icon,
// and `thumbnails` has those of the tray's picks, in order.
import ../catalog/icon { Icon, Look }
import ./likeness { Strictness, Thumbnail, do_clash }

// Lists the icons that could replace the pick at `place`, with the closest in meaning first.
pub fn alternatives(
  catalog: [Thumbnail],
  thumbnails: [Thumbnail],
  place: Int,
  strictness: Strictness,
) -> List<Thumbnail> {
  require 0 <= place < thumbnails.size
  claim every offer in result { share_a_keyword(thumbnails[place].icon, offer.icon) }
  claim every offer in result { is_distinct(offer, thumbnails, place, strictness) }
  claim every offer in result {
    every thumbnail in thumbnails { thumbnail.icon.name != offer.icon.name }
  }

  claim every offer in result { keeps_the_sense(offer.icon, thumbnails[place].icon) }

  // No offer is about something that the old icon wasn't.
  claim every offer in result {
    every word in offer.icon.subject { thumbnails[place].icon.has_keyword(word) }
  }

  // Each comes from the catalog, and none is repeated.
  claim every offer in result { 1 <= result.count_of(offer) <= catalog.count_of(offer) }

  // Nothing that qualifies is held back.
  claim every entry in catalog {
    if keeps_the_sense(entry.icon, thumbnails[place].icon)
        and is_distinct(entry, thumbnails, place, strictness) {
      thumbnails.any(thumbnail => thumbnail.icon.name == entry.icon.name)
        or result.any(offer => offer.icon.name == entry.icon.name)
    }
  }

  original = thumbnails[place].icon
  var offers = catalog.filter(entry => {
    can_stand_for(entry.icon, original)
      and thumbnails.all(thumbnail => thumbnail.icon.name != entry.icon.name)
      and stands_apart(entry, thumbnails, place, strictness)
  })

  offers.sort_by(offer => remoteness(offer.icon, original))
  offers
}

// The claims of Fix all and its advice use this to say what `alternatives` lists.
internal spec fn is_alternative(
  entry: Thumbnail,
  thumbnails: [Thumbnail],
  place: Int,
  strictness: Strictness,
) -> Bool {
  require 0 <= place < thumbnails.size

  keeps_the_sense(entry.icon, thumbnails[place].icon)
    and is_distinct(entry, thumbnails, place, strictness)
    and not thumbnails.any(thumbnail => thumbnail.icon.name == entry.icon.name)
}

// Sharing just any keyword isn't enough. "Remove file" and "add folder" each share one with
// "add file", and would both mislead in its place. A bare plus wouldn't.
fn can_stand_for(candidate: Icon, original: Icon) -> Bool {
  claim result == keeps_the_sense(candidate, original)

  candidate.meaning.any(word => original.meaning.has(word))
    and candidate.subject.all(word => original.has_keyword(word))
}

// They share a word of their meanings. If the candidate has a subject, each word of that is also a
// keyword of the original, of either kind.
internal spec fn keeps_the_sense(candidate: Icon, original: Icon) -> Bool {
  share_a_keyword(original, candidate)
    and every word in candidate.subject { original.meaning.has(word) or original.subject.has(word) }
}

spec fn share_a_keyword(first: Icon, second: Icon) -> Bool {
  any word in second.meaning { first.meaning.has(word) }
}

pub proof fn looks_make_no_alternative(
  candidate: Icon,
  original: Icon,
  first: Look?,
  second: Look?,
) {
  claim can_stand_for(Icon { ..candidate, look: first }, Icon { ..original, look: second })
    == can_stand_for(candidate, original)
}

internal fn stands_apart(
  candidate: Thumbnail,
  thumbnails: [Thumbnail],
  place: Int,
  strictness: Strictness,
) -> Bool {
  claim result == is_distinct(candidate, thumbnails, place, strictness)

  for other, thumbnail in thumbnails {
    if other != place and do_clash(candidate, thumbnail, strictness) { return false }
  }

  true
}

// Whether `candidate` clashes with none of the picks, apart from the one at `place`.
internal spec fn is_distinct(
  candidate: Thumbnail,
  thumbnails: [Thumbnail],
  place: Int,
  strictness: Strictness,
) -> Bool {
  every other in 0..thumbnails.size {
    other == place or not do_clash(candidate, thumbnails[other], strictness)
  }
}

// The best stand-in keeps the most of the meaning, then of the subject, and then keeps the style.
fn remoteness(candidate: Icon, original: Icon) -> (Int, Int, Bool) {
  lost_meaning = original.meaning.count(word => not candidate.has_keyword(word))
  lost_subject = original.subject.count(word => not candidate.has_keyword(word))
  (lost_meaning, lost_subject, candidate.is_solid() != original.is_solid())
}

pub fn shared_keywords(first: Icon, second: Icon) -> List<Text> {
  first.keywords().filter(word => second.has_keyword(word))
}

// An exact alternative says all that the original did, in the same style.
pub fn is_exact(candidate: Icon, original: Icon) -> Bool {
  claim result == loses_nothing(candidate, original)

  lost_keywords(candidate, original).is_empty() and candidate.is_solid() == original.is_solid()
}

// The candidate has every keyword of the original, of either kind, and the same style.
internal spec fn loses_nothing(candidate: Icon, original: Icon) -> Bool {
  candidate.is_solid() == original.is_solid()
    and every word in original.meaning + original.subject {
      candidate.meaning.has(word) or candidate.subject.has(word)
    }
}

pub fn lost_keywords(candidate: Icon, original: Icon) -> List<Text> {
  original.keywords().filter(word => not candidate.has_keyword(word))
}
