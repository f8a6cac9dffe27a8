// Compares line drawings by shape, whatever their size and the order of their strokes.
import math { pi }
import ../drawing/geometry { Point, Segment, flattened }

// Lines are sorted into level, falling, upright and rising.
const directions = 4

// The coarse grid forgives a shaky hand, and the fine one tells near neighbors apart.
const grid_sides = [4, 7]

// How much line runs in each direction near each point of the grids, as a vector of length 1.
pub type Shape { weights: List<F64> }

// A short piece of a line, placed in a square from 0 to 1. `direction` runs from 0 to `directions`.
data Dash { middle: Point, direction: F64, length: F64 }

pub fn Shape.new(figure: [Segment]) -> Shape {
  dashes = fitted(flattened(figure)).flat_map(dashes_of)
  amounts = grid_sides.flat_map(side => tally(dashes, side))
  total = amounts.sum()
  Shape { weights: amounts.map(amount => if total > 0.0 { (amount / total).sqrt() } else { 0.0 }) }
}

// Returns 1 for the same shape, and 0 for shapes that have nothing in common.
pub fn Shape.resemblance(self, other: Shape) -> F64 {
  var product = 0.0
  for index, weight in @weights { product += weight * other.weights[index] }

  product
}

// Centers the lines in a square from 0 to 1. Their short side is stretched only part of the way, so
// that a house that's drawn too wide is still a house, and a wobbly dash is still a dash.
fn fitted(lines: [Segment]) -> List<Segment> {
  (middle_x, width) = extent(lines.flat_map(line => [line.from.x, line.to.x]))
  (middle_y, height) = extent(lines.flat_map(line => [line.from.y, line.to.y]))
  longest = max(width, height)
  if longest == 0.0 { return [] }
  middle = Point { x: middle_x, y: middle_y }
  span = Point { x: (width + longest) / 2.0, y: (height + longest) / 2.0 }
  lines.map(line => Segment { from: fit(line.from, middle, span), to: fit(line.to, middle, span) })
}

fn extent(places: [F64]) -> (F64, F64) {
  var low = places.first() else 0.0, high = low
  for place in places {
    low = min(low, place)
    high = max(high, place)
  }

  ((low + high) / 2.0, high - low)
}

fn fit(point: Point, middle: Point, span: Point) -> Point {
  Point { x: (point.x - middle.x) / span.x + 0.5, y: (point.y - middle.y) / span.y + 0.5 }
}

fn dashes_of(line: Segment) -> List<Dash> {
  count = (line.chord() * 16.0).ceil().to_int_clamped(0, 32)
  direction = line.from.heading_to(line.to).floor_mod(pi) / pi * F64(directions)
  length = line.chord() / F64(max(count, 1))
  List.filled_by(count, index => Dash {
    middle: line.point_at((F64(index) + 0.5) / F64(count)),
    direction,
    length,
  })
}

// Shares each dash among the grid points and the directions that it lies between.
fn tally(dashes: [Dash], side: Int) -> List<F64> {
  var amounts = List.filled(side * side * directions, 0.0)
  for dash in dashes {
    for (row, row_share) in neighbors(dash.middle.y * F64(side - 1), side) {
      for (column, column_share) in neighbors(dash.middle.x * F64(side - 1), side) {
        for (direction, share) in neighbors(dash.direction, directions + 1) {
          slot = (row * side + column) * directions + direction % directions
          amounts[slot] += dash.length * row_share * column_share * share
        }
      }
    }
  }

  amounts
}

// Returns the two whole numbers below `count` that `place` lies between, each with its share.
fn neighbors(place: F64, count: Int) -> List<(Int, F64)> {
  lower = place.to_int_clamped(0, count - 2)
  share = (place - F64(lower)).clamp(0.0, 1.0)
  [(lower, 1.0 - share), (lower + 1, share)]
}
