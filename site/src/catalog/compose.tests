import ../drawing/geometry { flattened, path_data }

const crate = Base {
  name: "crate",
  keywords: "box cargo",
  body: "2,2 20,2 20,20 2,20 z",
  details: "6,6 9,6",
  insets: [:minus],
  inset_spot: spot(11.0, 11.0, 0.5),
  badges: [:minus],
}

test "a base gives both styles of itself and of each inset, and an outline for each badge" {
  expect crate.icons().map(icon => icon.name)
    == ["crate", "crate-solid", "crate-minus", "crate-minus-solid", "crate-minus-badge"]
  expect crate.icons().map(icon => icon.is_solid()) == [false, true, false, true, false]
}

test "a mark gives the meaning and its base the subject, unless that's only a frame" {
  expect crate.icons()[0].meaning == ["box", "cargo"] and crate.icons()[0].subject.is_empty()
  expect crate.icons()[2].meaning == ["remove", "subtract", "less"]
  expect crate.icons()[2].subject == ["box", "cargo"]
  expect Base { ..crate, is_frame: true }.icons()[2].subject.is_empty()
}

test "a solid icon cuts out its details, or the mark that replaces them" {
  expect path_data(crate.icons()[1].drawing.cuts) == "M6 6L9 6"
  expect path_data(crate.icons()[3].drawing.cuts) == "M7.5 11L14.5 11"
}

test "the base makes room for a badge" {
  expect path_data(crate.icons()[4].drawing.strokes)
    == "M2 2L20 2L20 11.18M11.18 20L2 20L2 2M6 6L9 6M14.5 18L21.5 18"
}
