import random
import ../catalog/catalog
import ../drawing/geometry { Spot, flattened }
import ../drawing/notation { figure }
import ./helpers { icons_named }

fn dot_at(x: Int, y: Int, starts_stroke: Bool) -> Dot {
  Dot { place: Point { x: F64(x), y: F64(y) }, starts_stroke }
}

fn drawn(strokes: Str, scale: F64 = 1.0) -> List<Dot> {
  var sketch = List<Dot>()
  for line in figure(strokes) {
    for index, point in [line.from, line.to] {
      (x, y) = ((point.x * scale).to_int_clamped(0, 999), (point.y * scale).to_int_clamped(0, 999))
      sketch.push(dot_at(x, y, index == 0))
    }
  }

  sketch
}

const rough_sketches = [
  ("home", "12,48 52,8 95,45 91,93 15,90 12,48"),
  ("heart", "50,92 18,58 7,34 16,15 35,13 50,32 63,14 84,13 95,33 82,60 52,90"),
  ("magnifier", "40,8 62,16 70,38 60,62 38,69 16,60 8,37 18,15 42,9; 62,63 95,92"),
  ("mail", "5,20 96,23 94,82 7,80 5,22; 6,22 50,56 95,24"),
  ("star", "50,5 62,36 96,39 70,60 80,94 51,75 20,95 29,61 4,38 38,35 49,7"),
  ("check", "8,52 34,83 94,18"),
  ("right", "5,50 92,52; 60,17 94,51 58,85"),
  ("bolt", "58,4 20,55 48,57 42,97 82,42 54,41 58,6"),
  ("funnel", "5,8 95,10 59,52 58,93 42,84 41,52 6,10"),
  ("minus", "5,50 40,53 70,49 95,52"),
  ("eye", "4,50 25,27 50,20 76,28 96,50 75,73 50,80 24,72 4,51; 50,38 62,50 50,62 38,50 50,38"),
  ("folder", "5,15 38,14 48,28 95,29 94,85 6,86 5,16"),
  ("cloud", "25,80 7,68 8,50 24,42 33,22 55,17 72,38 90,45 96,64 82,80 25,81"),
]

test "a rough sketch puts its icon among the first three outlines, whether it's large or small" {
  candidates = catalog.build().filter(icon => not icon.is_solid()).map(icon => Candidate(icon))
  for (name, strokes) in rough_sketches {
    for scale in [0.6, 2.0] {
      best = ranked(candidates, drawn(strokes, scale: scale))[..3].map(found => found.icon.name)
      expect best.has(name)
    }
  }
}

test "a diagonal that's drawn a pixel at a time is still a diagonal" {
  var sketch = List<Dot>()
  for step in 0..100 { sketch.push(dot_at((step + 1) / 2, step / 2, step == 0)) }

  for step in 0..100 {
    sketch.push(dot_at(50 - (step + 1) / 2, step / 2, step == 0))
  }

  candidates = icons_named("hash grid plus x").map(icon => Candidate(icon))
  expect ranked(candidates, sketch)[0].icon.name == "x"
}

fn score_of_hook(candidate: Candidate, length: F64, shift: F64) -> F64 {
  corners = [(0.0, 0.0), (length, 9.0), (20.0, -length)]
  sketch = List.filled_by(corners.size, index => {
    (x, y) = corners[index]
    Dot { place: Point { x: x + shift, y: y + shift }, starts_stroke: index == 0 }
  })

  ranked([candidate], sketch)[0].score
}

// These sums are exact, so the sketches differ by nothing but their shift.
test "whatever fraction of a pixel a line ends on, no shift changes a sketch's score" {
  set_time_limit(120s)
  candidate = Candidate(icons_named("check")[0])
  var dice = random.new(1)
  for fraction in 0..8192 {
    length = 12.0 + F64(fraction) / 8192.0
    shift = F64(dice.below(200 << 30)) / F64(1 << 30)
    expect (length, shift, score_of_hook(candidate, length, shift))
      == (length, shift, score_of_hook(candidate, length, 0.0))
  }
}

test "a tap that trembles within its pixel is no line" {
  expect not has_line([dot_at(9, 9, true), Dot { place: Point { x: 9.3, y: 8.8 } }])
  expect has_line([dot_at(9, 9, true), dot_at(9, 10, false)])
}

test "any scribble has a resemblance from 0 to 1" (sketch: List<Dot>) {
  score = Shape(smoothed(offsets(sketch))).resemblance(Shape(figure("circle 12,12 9")))
  expect 0.0 <= score <= 1.0
}

test "every icon gets a score from 0 to 1, even from a sketch that has no width or no length" {
  candidates = catalog.build().map(icon => Candidate(icon))
  for strokes in ["", "9,9", "9,9 9,80", "8,52 34,83 94,18; 5,5 60,9"] {
    matches = ranked(candidates, drawn(strokes))
    expect matches.count(found => 0.0 <= found.score <= 1.0) == candidates.size
  }
}

test "icons that tie stay in the search's order" {
  candidates = icons_named("sun card-solid card home").map(icon => Candidate(icon))
  expect ranked(candidates, drawn("9,9")).map(found => found.icon.name)
    == ["sun", "card-solid", "card", "home"]
}

test "a question mark is found by a hook with a tap below it" {
  hook = drawn("25,38 34,18 52,10 70,18 76,36 68,54 52,64 50,72")
  candidates = catalog.build().map(icon => Candidate(icon))
  expect ranked(candidates, hook + [dot_at(50, 104, true)])[0].icon.name == "question"
}

// Follows an icon's lines at eight times their size, with a tap for each of its dots.
fn traced(icon: Icon) -> List<Dot> {
  pad = Spot { center: Point { x: 100.0, y: 100.0 }, scale: 8.0 }
  var sketch = List<Dot>()
  for line in flattened(pad.place(icon.drawing.strokes + icon.drawing.cuts)) {
    sketch.push(Dot { place: line.from, starts_stroke: true })
    if line.to != line.from { sketch.push(Dot { place: line.to }) }
  }

  sketch
}

test "a tracing is an all but perfect match for any icon" {
  missed = catalog.build().filter(icon => ranked([Candidate(icon)], traced(icon))[0].score < 0.98)
  expect missed.map(icon => icon.name) == []
}
