// Ranks icons by how well they match a sketch.
import ../catalog/icon { Icon }
import ../drawing/geometry { Figure, Point, Segment }
import ./rounding { nearest_pixel }
import ./shape { Shape }

// A place that the pen passed, in pixels from the pad's corner. It's just as the browser reported
// it, since rounding it would make a sketch's shape depend on its place. A sketch is a list of
// these.
pub data Dot { place: Point, starts_stroke: Bool = false }

// A dot, in whole pixels from the sketch's first dot.
data Offset { x: Int, y: Int, starts_stroke: Bool }

pub data Candidate { icon: Icon, shape: Shape }

pub fn Candidate.new(icon: Icon) -> Candidate {
  Candidate { icon, shape: Shape(icon.drawing.strokes + icon.drawing.cuts) }
}

// Taps alone have no shape to go by, even if the pen trembled within its pixel.
pub fn has_line(sketch: [Dot]) -> Bool {
  smoothed(offsets(sketch)).any(line => line.from != line.to)
}

pub data Match { icon: Icon, score: F64 }

// Returns each candidate once, with the best match first.
pub fn ranked(candidates: [Candidate], sketch: [Dot]) -> List<Match> {
  claim is_permutation(result.map(found => found.icon), candidates.map(candidate => candidate.icon))
  claim every later in 0..result.size {
    every earlier in 0..later {
      result[earlier].score >= result[later].score or result[later].score.is_nan()
    }
  }

  // Each score is that icon's own resemblance to the sketch.
  claim every found in result {
    any candidate in candidates {
      identical(found.icon, candidate.icon)
        and identical(found.score, Shape(smoothed(offsets(sketch))).resemblance(candidate.shape))
    }
  }

  // Where the sketch was drawn is taken out before anything is rounded.
  best_first(candidates, offsets(sketch))
}

// A shift of any size leaves each dot as far from the first as it was.
pub proof fn ranks_the_same_anywhere(candidates: [Candidate], here: [Dot], there: [Dot]) {
  require there.size == here.size
  require every index, dot in here {
    identical(there[index].place.x - there[0].place.x, dot.place.x - here[0].place.x)
      and identical(there[index].place.y - there[0].place.y, dot.place.y - here[0].place.y)
      and there[index].starts_stroke == dot.starts_stroke
  }

  claim identical(ranked(candidates, there), ranked(candidates, here))

  prove offsets(there) == offsets(here)
}

fn offsets(sketch: [Dot]) -> List<Offset> {
  first = sketch.first() else return []
  sketch.map(dot => Offset {
    x: nearest_pixel(dot.place.x - first.place.x),
    y: nearest_pixel(dot.place.y - first.place.y),
    starts_stroke: dot.starts_stroke,
  })
}

fn best_first(candidates: [Candidate], sketch: [Offset]) -> List<Match> {
  shape = Shape(smoothed(sketch))
  scored = candidates.map(candidate => Match {
    icon: candidate.icon,
    score: shape.resemblance(candidate.shape),
  })

  scored.sorted_by(found => -found.score)
}

// Joins the dots by lines of several pixels. A slow pen moves a pixel at a time, and its diagonals
// would otherwise be staircases. A tap is a line of no length, as an icon's dot is.
fn smoothed(sketch: [Offset]) -> Figure {
  var lines = Figure(), from = Point { x: 0.0, y: 0.0 }
  for index, dot in sketch {
    to = Point { x: F64(dot.x), y: F64(dot.y) }
    ends_stroke = sketch.get(index + 1)?.starts_stroke else true
    if dot.starts_stroke { from = to }
    if ends_stroke or from.distance_to(to) >= 6.0 {
      lines.push(Segment { from, to })
      from = to
    }
  }

  lines
}
