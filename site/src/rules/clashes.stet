// Finds the look-alikes among `thumbnails`, which are those of the tray's picks, in order.
import ./likeness { Strictness, Thumbnail, do_clash, likeness }

// Two places in the tray whose icons look alike.
pub data Clash { first: Int, second: Int, percent: Int }

// Lists every pair that clashes once, and no others, with the most alike first.
pub fn find_clashes(thumbnails: [Thumbnail], strictness: Strictness) -> List<Clash> {
  claim every clash in result {
    0 <= clash.first < clash.second < thumbnails.size
      and do_clash(thumbnails[clash.first], thumbnails[clash.second], strictness)
      and clash.percent == likeness(thumbnails[clash.first].glance, thumbnails[clash.second].glance)
  }

  claim result.all_distinct(clash => (clash.first, clash.second))
  claim every second in 0..thumbnails.size {
    lists_clashes(result, thumbnails, second, second, strictness)
  }

  claim every index in 1..result.size { result[index - 1].percent >= result[index].percent }

  // No card shows a figure that the chosen strictness lets pass, or one that can't be.
  claim every clash in result { strictness.limit <= clash.percent <= 100 }

  var clashes = List<Clash>()
  for second in 0..thumbnails.size {
    for first in 0..second {
      invariant every done in 0..second {
        lists_clashes(clashes, thumbnails, done, done, strictness)
      }

      percent = likeness(thumbnails[first].glance, thumbnails[second].glance)
      if percent >= strictness.limit { clashes.push(Clash { first, second, percent }) }
    }
  }

  clashes.sort_by(clash => 100 - clash.percent)
  clashes
}

// Whether the list has each clash between `second` and one of the first `count` picks.
spec fn lists_clashes(
  clashes: [Clash],
  thumbnails: [Thumbnail],
  count: Int,
  second: Int,
  strictness: Strictness,
) -> Bool {
  require count <= second < thumbnails.size

  every first in 0..count {
    if do_clash(thumbnails[first], thumbnails[second], strictness) {
      any clash in clashes { clash.first == first and clash.second == second }
    }
  }
}

// Returns a pick that `candidate` would clash with if it were added to the tray.
pub fn rival_of(candidate: Thumbnail, thumbnails: [Thumbnail], strictness: Strictness) -> Text? {
  claim (result is none)
    == every thumbnail in thumbnails { not is_rival(thumbnail, candidate, strictness) }
  claim if result is some(name) {
    any thumbnail in thumbnails {
      thumbnail.icon.name == name and is_rival(thumbnail, candidate, strictness)
    }
  }

  thumbnails.first_where(
    thumbnail => thumbnail.icon.name != candidate.icon.name
      and do_clash(candidate, thumbnail, strictness)
  )?.icon.name
}

spec fn is_rival(thumbnail: Thumbnail, candidate: Thumbnail, strictness: Strictness) -> Bool {
  thumbnail.icon.name != candidate.icon.name and do_clash(candidate, thumbnail, strictness)
}
