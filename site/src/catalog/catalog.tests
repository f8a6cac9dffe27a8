import ../drawing/geometry { flattened }

test "there are a few hundred icons, each with a meaning and a name of its own" {
  icons = build()
  expect 300 <= icons.size <= 500
  expect Set.of(icons.map(icon => icon.name)).size == icons.size
  expect icons.all(icon => not icon.meaning.is_empty())
}

test "names and keywords are plain, so that a search finds them and an export needn't escape them" {
  for icon in build() {
    expect icon.name.bytes.all(letter => letter is 'a'..='z' | '-')
    expect icon.keywords().all(word => word.bytes.all(letter => letter is 'a'..='z'))
  }
}

test "no stroke runs off the grid" {
  for icon in build() {
    for line in flattened(icon.drawing.strokes) {
      expect [line.from.x, line.from.y, line.to.x, line.to.y].all(place => 1.0 <= place <= 23.0)
    }
  }
}

test "every fill is closed" {
  for icon in build() {
    fill = icon.drawing.fill
    expect fill.all(side => fill.any(next => next.from.touches(side.to)))
  }
}
