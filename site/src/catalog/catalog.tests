import math { pi, tau }
import ../drawing/geometry { Point, flattened }

test "there are a few hundred icons, each with a meaning and a name of its own" {
  icons = build()
  expect 300 <= icons.size <= 500
  expect Set.of(icons.map(icon => icon.name)).size == icons.size
  expect icons.all(icon => not icon.meaning.is_empty())
}

test "names and keywords are plain, so that a search finds them and an export needn't escape them" {
  for icon in build() {
    expect icon.name.bytes.all(letter => letter is 'a'..='z' | '-')
    expect icon.keywords().all(word => word.bytes.all(letter => letter is 'a'..='z'))
  }
}

test "no stroke runs off the grid" {
  for icon in build() {
    for line in flattened(icon.drawing.strokes) {
      expect [line.from.x, line.from.y, line.to.x, line.to.y].all(place => 1.0 <= place <= 23.0)
    }
  }
}

test "every fill is closed" {
  for icon in build() {
    fill = icon.drawing.fill
    expect fill.all(side => fill.any(next => next.from.touches(side.to)))
  }
}

// SVG fills whatever an outline winds around, and the pixels that are judged are filled where it
// winds an odd number of times. Those agree only if no fill overlaps itself.
test "no fill winds around a pixel twice" {
  set_time_limit(120s)
  for icon in build().filter(icon => icon.is_solid()) {
    outline = flattened(icon.drawing.fill)
    for pixel in 0..24 * 24 {
      center = Point { x: F64(pixel % 24) + 0.501, y: F64(pixel / 24) + 0.502 }
      angle = outline.sum(
        line => (center.heading_to(line.to) - center.heading_to(line.from) + pi).floor_mod(tau) - pi
      )
      expect angle.abs() < 1.5 * tau
    }
  }
}
