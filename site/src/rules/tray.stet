// The icons that have been picked, by name and in order.
import json { Json }
import ./alternatives { untangled }
import ./likeness { Strictness, Thumbnail }

pub type Tray { pub readonly names: List<Text> }
  // No icon is in the tray twice.
  // allow(slow-guard): A tray comes from this browser, and holds a few hundred names at most.
  claim every later in 0..@names.size {
    every earlier in 0..later { @names[earlier] != @names[later] }
  }

pub Tray is Json

pub fn Tray.new(names: [Text] = []) -> Tray {
  claim if names.all_distinct(name => name) { result.names == names }

  var tray = Tray { names: [] }
  for name in names { tray.add(name) }

  tray
}

pub fn Tray.add(edit self, name: Text) {
  claim @names == if (old @names).has(name) { old @names } else { old @names + [name] }

  if not @names.has(name) { @names.push(name) }
}

pub fn Tray.remove(edit self, name: Text) {
  claim @names == (old @names).filter(other => other != name)

  @names.retain(other => other != name)
}

// Puts `incoming` in the place of `outgoing`, unless it's in the tray already.
pub fn Tray.swap(edit self, outgoing: Text, incoming: Text) {
  claim @names.size == old @names.size
  claim every place, name in old @names {
    @names[place]
      == if name == outgoing and not (old @names).has(incoming) { incoming } else { name }
  }

  place = @names.find(outgoing) else return
  if not @names.has(incoming) { @names[place] = incoming }
}

// Moves an icon to just before `next`, or to the end if that isn't in the tray.
pub fn Tray.move(edit self, name: Text, next: Text?) {
  claim is_permutation(@names, old @names)

  // The others stay in their order.
  claim match ((old @names).find(name), @names.find(name)) {
    (some(from), some(to)) => @names.without(to) == (old @names).without(from)
    else => @names == old @names
  }

  claim every place, moved in @names {
    if moved == name {
      if next is some(follower) and follower != name and @names.has(follower) {
        @names.get(place + 1) == follower
      } else {
        place == @names.size - 1
      }
    }
  }

  _ = @names.remove(@names.find(name) else return)
  @names.insert(@names.find_where(other => other == next) else @names.size, name)
}

// Looks up the tray's icons. A saved name that the catalog no longer has is left out.
pub fn Tray.picks(self, catalog: [Thumbnail]) -> List<Thumbnail> {
  claim result.map(pick => pick.icon.name)
    == @names.filter(name => catalog.any(entry => entry.icon.name == name))
  claim every pick in result {
    any entry in catalog { identical(pick, entry) }
  }

  var picks = List<Thumbnail>()
  for name in @names {
    if catalog.find_where(entry => entry.icon.name == name) is some(index) {
      picks.push(catalog[index])
    }
  }

  picks
}

// Swaps out every look-alike that has an exact alternative.
pub fn Tray.untangle(edit self, catalog: [Thumbnail], strictness: Strictness) {
  // No pick is lost, even one that the catalog lacks.
  claim @names.size == old @names.size
  claim every place, name in old @names {
    @names[place] == name or catalog.any(entry => entry.icon.name == name)
  }

  // Each of the others gives its place to what `untangled` chose for it.
  spec before = old @picks(catalog)
  claim every index, chosen in untangled(catalog, before, strictness) {
    every place, name in old @names {
      if name == before[index].icon.name { @names[place] == chosen.icon.name }
    }
  }

  picks = @picks(catalog)
  repaired = untangled(catalog, picks, strictness)

  // The picks have no repeats, and so neither has their repair.
  prove picks.map(pick => pick.icon.name).all_distinct(name => name)
  prove every later in 0..picks.size {
    every earlier in 0..later { picks[earlier].icon.name != picks[later].icon.name }
  }

  // A name that stays can't be swapped in too, since it's not in the catalog.
  prove every pick in repaired { catalog.any(entry => entry.icon.name == pick.icon.name) }
  prove every name in @names {
    picks.any(pick => pick.icon.name == name) == catalog.any(entry => entry.icon.name == name)
  }

  @names = @names.map(name => {
    index = picks.find_where(pick => pick.icon.name == name) else return name
    repaired[index].icon.name
  })
}
