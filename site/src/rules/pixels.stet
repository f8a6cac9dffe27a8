// Works out what a drawing looks like once it's only a few pixels wide.
import ../drawing/drawing { Drawing, stroke_width }
import ../drawing/geometry { Point, Segment, flattened, grid_size }

pub table ToolbarSize | pixels: Int {
  tiny                | 12
  small               | 16
  medium              | 20
  large               | 24
}

// Returns each pixel's ink, row by row, from 0 for none to 255 for full.
pub fn rendered(drawing: Drawing, size: ToolbarSize) -> List<u8> {
  strokes = line_cover(flattened(drawing.strokes), size.pixels)
  cuts = line_cover(flattened(drawing.cuts), size.pixels)
  inside = insides(flattened(drawing.fill), size.pixels)
  List.filled_by(strokes.size, pixel => {
    // A fill needs no soft edge of its own, since a stroke always runs along it.
    filled = if inside[pixel] { 1.0 - cuts[pixel] } else { 0.0 }
    u8((max(strokes[pixel], filled) * 255.0).round().to_int_clamped(0, 255))
  })
}

// Spreads each pixel's ink over its neighbors, as happens when an icon is only glanced at.
pub fn blurred(ink: [u8], size: ToolbarSize) -> List<u8> {
  side = size.pixels
  List.filled_by(ink.size, pixel => {
    (row, column) = (pixel / side, pixel % side)
    var total = 0
    for y in max(row - 1, 0)..min(row + 2, side) {
      for x in max(column - 1, 0)..min(column + 2, side) {
        total += Int(ink[y * side + x]) * (2 - (y - row).abs()) * (2 - (x - column).abs())
      }
    }

    u8(total / 16)
  })
}

// Returns how much of each pixel the lines cover, going by how near they pass to its center.
fn line_cover(lines: [Segment], side: Int) -> List<F64> {
  pixel_width = grid_size / F64(side)
  reach = (stroke_width + pixel_width) / 2.0
  var cover = List.filled(side * side, 0.0)
  for line in lines {
    (top, bottom) = pixels_between(line.from.y, line.to.y, reach, side)
    (left, right) = pixels_between(line.from.x, line.to.x, reach, side)
    for row in top..=bottom {
      for column in left..=right {
        center = Point { x: center_of(column, side), y: center_of(row, side) }
        covered = min((reach - distance_to_line(center, line)) / pixel_width, 1.0)
        cover[row * side + column] = max(cover[row * side + column], covered)
      }
    }
  }

  cover
}

// A pixel is inside if the outline crosses its row an odd number of times to its left.
fn insides(outline: [Segment], side: Int) -> List<Bool> {
  var inside = List<Bool>()
  for row in 0..side {
    crossings = outline.filter_map(line => crossing(line, center_of(row, side)))
    for column in 0..side {
      inside.push(crossings.count(x => x < center_of(column, side)) % 2 == 1)
    }
  }

  inside
}

fn crossing(line: Segment, y: F64) -> F64? {
  if (line.from.y < y) == (line.to.y < y) { return none }
  line.point_at((y - line.from.y) / (line.to.y - line.from.y)).x
}

fn distance_to_line(point: Point, line: Segment) -> F64 {
  (across, down) = (line.to.x - line.from.x, line.to.y - line.from.y)
  along = (point.x - line.from.x) * across + (point.y - line.from.y) * down
  share = if along <= 0.0 { 0.0 } else { min(along / (across * across + down * down), 1.0) }
  point.distance_to(line.from.toward(line.to, share))
}

fn center_of(pixel: Int, side: Int) -> F64 { (F64(pixel) + 0.5) * grid_size / F64(side) }

fn pixels_between(start: F64, end: F64, margin: F64, side: Int) -> (Int, Int) {
  scale = F64(side) / grid_size
  first = ((min(start, end) - margin) * scale).to_int_clamped(0, side - 1)
  last = ((max(start, end) + margin) * scale).to_int_clamped(0, side - 1)
  (first, last)
}
