// The icons that have been picked, in order and with their labels.
import json { Json }
import unicode
import ../catalog/icon { Style }
import ./fix_all { fix_all }
import ./label { Label, Refusal, id_for, max_characters }
import ./likeness { Strictness, Thumbnail }
import ./pick { Pick, ShownPick }
import ./twins { icon_named, twin_of }

part saved_tray

// What a switch of style did. `left` has the labels of the picks that are still in the other style.
pub data Switched { changed: Int, left: List<Label> }

pub type Tray { pub readonly picks: List<Pick> }
  // No icon is in the tray twice, and no two picks share an id.
  claim every later in 0..@picks.size {
    every earlier in 0..later {
      @picks[earlier].name != @picks[later].name
        and @picks[earlier].label.id != @picks[later].label.id
        and @picks[earlier].token != @picks[later].token
    }
  }

  // A pick keeps its label, and so its id, until it's renamed.
  claim every method except [rename] {
    every before in old @picks {
      every after in @picks { after.token != before.token or after.label == before.label }
    }
  }

  // A held pick keeps its icon, and stays held until it's released.
  claim every method {
    every before in old @picks {
      every after in @picks {
        if after.token == before.token and before.is_held { after.name == before.name }
      }
    }
  }

  claim every method except [set_held] {
    every before in old @picks {
      every after in @picks {
        after.token != before.token or after.is_held == before.is_held
      }
    }
  }

  // Only `remove` can lose a pick that's held, or has a label of its own.
  claim every method except [remove] {
    every before in old @picks {
      if before.is_held or before.label.text != before.name {
        any after in @picks { after.token == before.token }
      }
    }
  }

// The names serve as tokens, so that every tab's sample has the same picks.
pub fn Tray.new(names: [Text] = []) -> Tray {
  claim if names.all_distinct(name => name) { result.picks.map(pick => pick.name) == names }

  var tray = Tray { picks: [] }
  for name in names { tray.add(name, name) }

  tray
}

pub fn Tray.names(self) -> List<Text> { @picks.map(pick => pick.name) }

pub fn Tray.has_icon(self, name: Text) -> Bool { @picks.any(pick => pick.name == name) }

fn Tray.place_of(self, token: Text) -> Int? { @picks.find_where(pick => pick.token == token) }

pub fn Tray.add(edit self, token: Text, name: Text) {
  require @has_icon(name) or @place_of(token) is none
  claim if (old @picks).any(pick => pick.name == name) {
    @picks == old @picks
  } else {
    @picks == old @picks + [Pick { token, name, label: old @free_label(name) }]
  }

  if not @has_icon(name) { @picks.push(Pick { token, name, label: @free_label(name) }) }
}

// Tries "trash", "trash-2", "trash-3" and so on, until one gives an id that isn't taken.
fn Tray.free_label(self, name: Text) -> Label {
  claim every pick in @picks { pick.label.id != result.id }

  var number = 1
  loop {
    label = Label(if number == 1 { name } else { "{name}-{number}" }) catch _ {
      panic("an icon's name is short and plain")
    }

    if @picks.all(pick => pick.label.id != label.id) { return label }
    number += 1
  }
}

// The label that a pick would get from what's been typed.
pub fn Tray.label_for(self, token: Text, typed: Str) -> Label {
  label = Label(typed)
  if @picks.first_where(pick => pick.token != token and pick.label.id == label.id) is some(other) {
    fail Refusal.taken(other.label)
  }

  label
}

pub fn Tray.rename(edit self, token: Text, typed: Str) {
  spec text = unicode.trim(typed)
  spec is_free = every pick in old @picks { pick.token == token or id_for(text) != pick.label.id }
  claim succeeds == (text.char_count() <= 40 and id_for(text) is not none and is_free)
  claim @picks.size == old @picks.size
  claim every place, pick in old @picks {
    if succeeds and pick.token == token {
      @picks[place] == Pick { ..pick, label: @picks[place].label }
        and @picks[place].label.text == text
    } else {
      @picks[place] == pick
    }
  }

  label = @label_for(token, typed)
  place = @place_of(token) else return
  @picks[place].label = label
}

pub fn Tray.set_held(edit self, token: Text, is_held: Bool) {
  claim @picks.size == old @picks.size
  claim every place, pick in old @picks {
    @picks[place] == if pick.token == token { Pick { ..pick, is_held } } else { pick }
  }

  place = @place_of(token) else return
  @picks[place].is_held = is_held
}

pub fn Tray.remove(edit self, token: Text) {
  claim @picks == (old @picks).filter(pick => pick.token != token)

  @picks.retain(pick => pick.token != token)
}

// Removes whichever pick has this icon, unless it has a reason to stay.
pub fn Tray.unpick(edit self, name: Text) {
  claim @picks
    == (old @picks).filter(pick => pick.name != name or pick.is_held or pick.label.text != name)

  @picks.retain(pick => pick.name != name or pick.reason_to_stay() is not none)
}

// Gives a pick the icon `incoming`, unless the pick is held or the icon is in the tray already.
pub fn Tray.swap(edit self, token: Text, incoming: Text) {
  spec is_free = every pick in old @picks { pick.name != incoming }
  claim @picks.size == old @picks.size
  claim every place, pick in old @picks {
    @picks[place]
      == if pick.token == token and not pick.is_held and is_free {
        Pick { ..pick, name: incoming }
      } else {
        pick
      }
  }

  place = @place_of(token) else return
  if not (@picks[place].is_held or @has_icon(incoming)) { @picks[place].name = incoming }
}

// Moves a pick to just before `next`, or to the end if that isn't in the tray.
pub fn Tray.move(edit self, token: Text, next: Text?) {
  claim is_permutation(@picks, old @picks)

  // The others stay in their order.
  claim match (old @place_of(token), @place_of(token)) {
    (some(from), some(to)) => @picks.without(to) == (old @picks).without(from)
    else => @picks == old @picks
  }

  claim every place, moved in @picks {
    if moved.token == token {
      if next is some(follower) and follower != token and @place_of(follower) is not none {
        @picks.get(place + 1)?.token == follower
      } else {
        place == @picks.size - 1
      }
    }
  }

  moved = @picks.remove(@place_of(token) else return)
  @picks.insert(@picks.find_where(pick => pick.token == next) else @picks.size, moved)
}

// Looks up the picks' icons. A saved name that the catalog no longer has is left out.
pub fn Tray.look_up(self, catalog: [Thumbnail]) -> List<ShownPick> {
  claim result.map(shown => shown.pick)
    == @picks.filter(pick => catalog.any(entry => entry.icon.name == pick.name))
  claim every shown in result {
    shown.thumbnail.icon.name == shown.pick.name
      and any entry in catalog { identical(shown.thumbnail, entry) }
  }

  var found = List<ShownPick>()
  for pick in @picks {
    if catalog.find_where(entry => entry.icon.name == pick.name) is some(index) {
      found.push(ShownPick { pick, thumbnail: catalog[index] })
    }
  }

  found
}

// Swaps out every unheld look-alike that has an exact alternative.
pub fn Tray.fix_all(edit self, catalog: [Thumbnail], strictness: Strictness) {
  // No pick is lost, even one that the catalog lacks, and only its icon can change.
  claim @picks.size == old @picks.size
  claim every place, pick in old @picks {
    @picks[place] == Pick { ..pick, name: @picks[place].name }
      and (@picks[place].name == pick.name or catalog.any(entry => entry.icon.name == pick.name))
  }

  // Each of the others gives its place to what `fix_all` chose for it.
  spec before = old @look_up(catalog)
  claim every index, chosen in fix_all(catalog, before, strictness) {
    every place, pick in old @picks {
      if pick.name == before[index].pick.name { @picks[place].name == chosen.icon.name }
    }
  }

  shown_picks = @look_up(catalog)
  fixed = fix_all(catalog, shown_picks, strictness)

  // The picks have no repeats, and so neither has what Fix all makes of them.
  prove every later in 0..shown_picks.size {
    every earlier in 0..later {
      shown_picks[earlier].pick.name != shown_picks[later].pick.name
    }
  }

  // A name that stays can't be swapped in too, since it's not in the catalog.
  prove every chosen in fixed { catalog.any(entry => entry.icon.name == chosen.icon.name) }
  prove every pick in @picks {
    shown_picks.any(shown => shown.pick.name == pick.name)
      == catalog.any(entry => entry.icon.name == pick.name)
  }

  @picks = @picks.map(pick => {
    index = shown_picks.find_where(shown => shown.pick.name == pick.name) else return pick
    Pick { ..pick, name: fixed[index].icon.name }
  })
}

// Gives each pick that's in the other style its twin, unless the pick is held or the twin is in the
// tray already.
pub fn Tray.switch_style(edit self, catalog: [Thumbnail], style: Style) -> Switched {
  // Every pick keeps its place, its id and its keywords.
  claim @picks.size == old @picks.size
  claim every place, pick in old @picks {
    @picks[place] == Pick { ..pick, name: @picks[place].name }
      and icon_named(catalog, @picks[place].name)?.meaning
        == icon_named(catalog, pick.name)?.meaning
      and icon_named(catalog, @picks[place].name)?.subject
        == icon_named(catalog, pick.name)?.subject
  }

  // Each pick that can have its twin gets it, and no other changes.
  claim every place, pick in old @picks {
    @picks[place].name == match twin_of(catalog, pick.name) {
      some(twin)
        if twin.style() == style
          and not pick.is_held
          and every other in old @picks { other.name != twin.name } => twin.name
      else => pick.name
    }
  }

  // The counts are true of the tray as it now stands.
  claim result.changed
    == range_list(0, @picks.size).count(place => @picks[place].name != (old @picks)[place].name)
  claim result.left
    == @picks
      .filter(
        pick => icon_named(catalog, pick.name) is some(icon)
          and icon.is_solid() != (style == :solid)
      )
      .map(pick => pick.label)

  switched = @picks.map(pick => {
    twin = twin_of(catalog, pick.name) else return pick
    if twin.style() != style or pick.is_held or @has_icon(twin.name) { return pick }
    Pick { ..pick, name: twin.name }
  })

  changed = switched.count(pick => not @has_icon(pick.name))
  @picks = switched
  left =
    @picks.filter(pick => icon_named(catalog, pick.name) is some(icon) and icon.style() != style)
  Switched { changed, left: left.map(pick => pick.label) }
}
