// How a tray is written to storage, and read back.
part of tray

// The old form, from before there were labels, has only `names`. The new form adds each pick's
// details beside them, so that an old page can still read it.
data Saved { names: List<Text>, details: List<Details>? = none }
data Details { token: Text, label: Text, is_held: Bool = false }

pub Tray is Json

pub Tray is StandIn {
  fn stand_in(self) -> Saved {
    Saved {
      names: @names(),
      details: @picks.map(pick => Details {
        token: pick.token,
        label: pick.label.text,
        is_held: pick.is_held,
      }),
    }
  }

  fn from_stand_in(take saved: Saved) -> Tray? {
    match saved.details {
      some(details) => read_new_form(saved.names, details)
      none => read_old_form(saved.names)
    }
  }
}

// It's none if a label breaks the rules, or if two picks share an icon, an id or a token.
fn read_new_form(names: [Text], details: [Details]) -> Tray? {
  if details.size != names.size { return none }
  var picks = List<Pick>()
  for place, name in names {
    detail = details[place]
    label = Label(detail.label) catch _ { return none }
    is_repeat = picks.any(
      pick => pick.name == name or pick.label.id == label.id or pick.token == detail.token
    )
    if is_repeat or label.text != detail.label { return none }
    picks.push(Pick { token: detail.token, name, label, is_held: detail.is_held })
  }

  Tray { picks }
}

// Each pick is labeled by its icon's name, and none is held.
fn read_old_form(names: [Text]) -> Tray? {
  plain = names.filter(is_plain)
  read_new_form(plain, plain.map(name => Details { token: name, label: name }))
}

// Every icon's name is plain. An old tray could hold others, unseen, and they mustn't stop it from
// opening.
fn is_plain(name: Text) -> Bool {
  name.size <= max_characters and id_for(name) == "icon-{name}"
}
