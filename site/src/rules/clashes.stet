import ./likeness { Strictness, Thumbnail, do_clash, likeness }

// Two places in the tray whose icons look alike.
pub data Clash { first: Int, second: Int, percent: Int }

// Lists every pair that clashes once, and no others, with the most alike first.
pub fn find_clashes(picks: [Thumbnail], strictness: Strictness) -> List<Clash> {
  claim every clash in result {
    0 <= clash.first < clash.second < picks.size
      and do_clash(picks[clash.first], picks[clash.second], strictness)
      and clash.percent == likeness(picks[clash.first].glance, picks[clash.second].glance)
  }

  claim result.all_distinct(clash => (clash.first, clash.second))
  claim every second in 0..picks.size { lists_clashes(result, picks, second, second, strictness) }
  claim every index in 1..result.size { result[index - 1].percent >= result[index].percent }

  // No card shows a figure that the chosen strictness lets pass, or one that can't be.
  claim every clash in result { strictness.limit <= clash.percent <= 100 }

  var clashes = List<Clash>()
  for second in 0..picks.size {
    for first in 0..second {
      invariant every done in 0..second { lists_clashes(clashes, picks, done, done, strictness) }

      percent = likeness(picks[first].glance, picks[second].glance)
      if percent >= strictness.limit { clashes.push(Clash { first, second, percent }) }
    }
  }

  clashes.sort_by(clash => 100 - clash.percent)
  clashes
}

// Whether the list has each clash between `second` and one of the first `count` picks.
spec fn lists_clashes(
  clashes: [Clash],
  picks: [Thumbnail],
  count: Int,
  second: Int,
  strictness: Strictness,
) -> Bool {
  require count <= second < picks.size

  every first in 0..count {
    if do_clash(picks[first], picks[second], strictness) {
      any clash in clashes { clash.first == first and clash.second == second }
    }
  }
}

// Returns a pick that `candidate` would clash with if it were added to the tray.
pub fn rival_of(candidate: Thumbnail, picks: [Thumbnail], strictness: Strictness) -> Text? {
  claim (result is none) == every pick in picks { not is_rival(pick, candidate, strictness) }
  claim if result is some(name) {
    any pick in picks {
      pick.icon.name == name and is_rival(pick, candidate, strictness)
    }
  }

  picks.first_where(
    pick => pick.icon.name != candidate.icon.name and do_clash(candidate, pick, strictness)
  )?.icon.name
}

spec fn is_rival(pick: Thumbnail, candidate: Thumbnail, strictness: Strictness) -> Bool {
  pick.icon.name != candidate.icon.name and do_clash(candidate, pick, strictness)
}
