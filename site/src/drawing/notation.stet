// Reads the shorthand that the icons' parts are drawn in. Semicolons separate strokes.
//
//     4,12 20,12              a line through these points, or a dot if there's only one
//     4,12 ~180 20,12         an arc that turns by 180 degrees clockwise on its way
//     12,3 21,20 3,20 z       a closed shape
//     soft 12,3 21,20 3,20 z  the same with its corners rounded
//     box 3,5 21,19           a soft rectangle, from corner to corner
//     circle 12,12 9          a center and a radius
//
// Only the source has such text, so a mistake in it is a panic.
import math { pi, tau }
import ./geometry { Figure, Point, Segment }

const corner_radius = 2.0

pub fn figure(notation: Str) -> Figure {
  notation.split(';').list().flat_map(text => stroke(text.words().list()))
}

fn stroke(words: [Str]) -> Figure {
  match words {
    ["circle", center, radius] => circle(point(center), number(radius))
    ["box", first, last] => softened(rectangle(point(first), point(last)))
    ["soft", ..] => softened(joined(words[1..]))
    [dot] => [Segment { from: point(dot), to: point(dot) }]
    else => joined(words)
  }
}

fn joined(words: [Str]) -> Figure {
  start = point(words.first() else return [])
  var segments = Figure(), from = start, bend = 0.0
  for word in words[1..] {
    if word.strip_prefix("~") is some(degrees) {
      bend = number(degrees).to_radians()
      continue
    }

    to = if word == "z" { start } else { point(word) }
    segments.push(Segment { from, to, bend })
    from = to
    bend = 0.0
  }

  segments
}

fn circle(center: Point, radius: F64) -> Figure {
  left = Point { ..center, x: center.x - radius }
  right = Point { ..center, x: center.x + radius }
  [Segment { from: left, to: right, bend: pi }, Segment { from: right, to: left, bend: pi }]
}

fn rectangle(first: Point, last: Point) -> Figure {
  corners = [first, Point { x: last.x, y: first.y }, last, Point { x: first.x, y: last.y }]
  List.filled_by(4, side => Segment { from: corners[side], to: corners[(side + 1) % 4] })
}

// Rounds each corner at which two straight lines meet.
fn softened(sides: [Segment]) -> Figure {
  corners =
    List.filled_by(sides.size, index => corner(sides[index], sides[(index + 1) % sides.size]))
  var segments = Figure()
  for index, side in sides {
    before = corners[(index + sides.size - 1) % sides.size]
    after = corners[index]
    rest = Segment { ..side, from: before?.to else side.from, to: after?.from else side.to }
    if not rest.from.touches(rest.to) { segments.push(rest) }
    if after is some(arc) { segments.push(arc) }
  }

  segments
}

fn corner(into: Segment, out: Segment) -> Segment? {
  if not (into.is_straight() and out.is_straight() and into.to.touches(out.from)) { return none }
  turn = out.from.heading_to(out.to) - into.from.heading_to(into.to)
  bend = (turn + pi).floor_mod(tau) - pi

  // A sharp corner gets a tighter curve, so that it keeps its point.
  wanted = corner_radius * min((bend.abs() / 2.0).tan(), 1.0)
  setback = min(wanted, min(into.chord(), out.chord()) / 2.0)
  Segment {
    from: into.point_at(1.0 - setback / into.chord()),
    to: out.point_at(setback / out.chord()),
    bend,
  }
}

fn point(word: Str) -> Point {
  (x, some(y)) = word.cut(',') else panic("a point needs a comma")
  Point { x: number(x), y: number(y) }
}

fn number(word: Str) -> F64 { word.to_float() else panic("a drawing has a bad number") }
