// Every icon is made of straight lines and circular arcs, on a square grid whose y runs downward.

pub const grid_size = 24.0
pub const grid_center = Point { x: 12.0, y: 12.0 }

// An arc is flattened into lines that each turn by no more than this many radians.
const flat_enough = 0.3

pub data Point { x: F64, y: F64 }

pub fn Point.distance_to(self, other: Point) -> F64 {
  (across, down) = (other.x - @x, other.y - @y)
  (across * across + down * down).sqrt()
}

pub fn Point.heading_to(self, other: Point) -> F64 { (other.y - @y).atan2(other.x - @x) }

pub fn Point.toward(self, other: Point, share: F64) -> Point {
  Point { x: @x + (other.x - @x) * share, y: @y + (other.y - @y) * share }
}

pub fn Point.touches(self, other: Point) -> Bool { @distance_to(other) < 0.001 }

// `bend` is how far the pen turns on its way, in radians clockwise. It's zero for a straight line.
pub data Segment { from: Point, to: Point, bend: F64 = 0.0 }

pub type Figure = List<Segment>

pub fn Segment.is_straight(self) -> Bool { @bend == 0.0 }

pub fn Segment.chord(self) -> F64 { @from.distance_to(@to) }

fn Segment.radius(self) -> F64 { @chord() / (2.0 * (@bend / 2.0).sin().abs()) }

pub fn Segment.length(self) -> F64 {
  if @is_straight() { @chord() } else { @radius() * @bend.abs() }
}

// Returns the point that's `share` of the way along, from 0 to 1.
pub fn Segment.point_at(self, share: F64) -> Point {
  if @is_straight() { return @from.toward(@to, share) }
  reach = @chord() * (@bend * share / 2.0).sin() / (@bend / 2.0).sin()
  heading = @from.heading_to(@to) - @bend * (1.0 - share) / 2.0
  Point { x: @from.x + reach * heading.cos(), y: @from.y + reach * heading.sin() }
}

pub fn Segment.part(self, start: F64, end: F64) -> Segment {
  Segment { from: @point_at(start), to: @point_at(end), bend: @bend * (end - start) }
}

// Replaces each arc with short straight lines.
pub fn flattened(figure: [Segment]) -> Figure {
  var lines = Figure()
  for segment in figure {
    steps = (segment.bend.abs() / flat_enough).ceil().to_int_clamped(1, 64)
    var from = segment.from
    for step in 1..=steps {
      to = if step == steps { segment.to } else { segment.point_at(F64(step) / F64(steps)) }
      lines.push(Segment { from, to })
      from = to
    }
  }

  lines
}

// A place for a small copy of a figure.
pub data Spot { center: Point, scale: F64 }

pub fn Spot.place(self, figure: [Segment]) -> Figure {
  figure.map(segment => Segment { ..segment, from: @move(segment.from), to: @move(segment.to) })
}

fn Spot.move(self, point: Point) -> Point {
  Point {
    x: @center.x + (point.x - grid_center.x) * @scale,
    y: @center.y + (point.y - grid_center.y) * @scale,
  }
}

// Erases whatever is within `radius` of `center`, as is done to make room for a badge.
pub fn cleared_around(figure: [Segment], center: Point, radius: F64) -> Figure {
  figure.flat_map(segment => parts_outside(segment, center, radius))
}

fn parts_outside(segment: Segment, center: Point, radius: F64) -> Figure {
  steps = 100
  var parts = Figure()
  var run: (F64, F64)? = none
  for step in 0..=steps {
    share = F64(step) / F64(steps)
    is_outside = segment.point_at(share).distance_to(center) >= radius
    if is_outside { run = (run?.0 else share, share) }
    if is_outside and step < steps { continue }
    if run.take() is some((start, end)) and start < end { parts.push(segment.part(start, end)) }
  }

  parts
}

// Writes a figure as the `d` of an SVG path.
pub fn path_data(figure: [Segment]) -> Text {
  // An export keeps each icon on one line.
  claim not result.bytes.has('\n')

  var path = "", start = grid_center
  for index, segment in figure {
    is_joined = index > 0 and figure[index - 1].to.touches(segment.from)
    if not is_joined {
      start = segment.from
      path.add("M{coordinates(start)}")
    }

    path.add(command(segment))
    if is_joined and segment.to.touches(start) { path.add("Z") }
  }

  path
}

fn command(segment: Segment) -> Text {
  if segment.is_straight() { return "L{coordinates(segment.to)}" }
  is_long = if segment.bend.abs().to_degrees() > 180.5 { 1 } else { 0 }
  is_clockwise = if segment.bend > 0.0 { 1 } else { 0 }

  // An arc that's nearly a half circle moves by many times the error in its radius. So that's
  // fitted to the ends as they're written, has a third decimal, and is never rounded up.
  written = Segment { ..segment, from: rounded(segment.from), to: rounded(segment.to) }
  radius = short(written.radius() - 0.00049, places: 3)
  "A{radius} {radius} 0 {is_long} {is_clockwise} {coordinates(segment.to)}"
}

fn rounded(point: Point) -> Point { Point { x: point.x.round_to(2), y: point.y.round_to(2) } }

fn coordinates(point: Point) -> Text { "{short(point.x)} {short(point.y)}" }

fn short(number: F64, places: Int = 2) -> Text {
  require 1 <= places <= 3
  claim not result.bytes.has('\n')

  number.to_fixed(places).trim_end_chars("0").trim_end_chars(".")
}
