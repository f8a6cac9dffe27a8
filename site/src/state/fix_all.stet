// Runs Fix all, and keeps the list of its swaps.
import ../catalog/icon { Icon }
import ../rules/advice { Advice, advice_for }
import ../rules/pick { ShownPick }
import ./history
import ./saved
import ./toolbar

pub data Swap { label: Text, before: Icon, after: Icon }

// These are what Fix all did, if that's the tray's latest change.
pub var swaps: List<Swap> = []

// Makes all of its swaps as one step of Undo, and returns how many there were.
pub fn run() -> Int {
  made = history.change(it => {
    it.fix_all(toolbar.catalog, saved.strictness)
    swaps_between(toolbar.shown_picks, it.look_up(toolbar.catalog))
  })

  if not made.is_empty() { @swaps = made }
  made.size
}

fn swaps_between(before: [ShownPick], after: [ShownPick]) -> List<Swap> {
  var made = List<Swap>()
  for place, now in after {
    was = before[place].thumbnail.icon
    if now.pick.name != was.name {
      made.push(Swap { label: now.pick.label.text, before: was, after: now.thumbnail.icon })
    }
  }

  made
}

pub fn dismiss_swaps() { @swaps = [] }

pub fn find_advice() -> Advice {
  advice_for(toolbar.catalog, toolbar.shown_picks, saved.strictness)
}
