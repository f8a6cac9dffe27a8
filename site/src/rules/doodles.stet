// Ready-made sketches, which show what the pad does and work without a pointer.
import ../drawing/geometry { flattened }
import ../drawing/notation { figure }
import ./sketch { Dot }

pub table Doodle | strokes: Str {
  house          | "48,108 ~-9 118,40 ~12 188,104 ~-8 180,188 ~7 54,184 ~-8 50,102"
  lens           | "96,42 ~170 108,146 ~200 104,40; 142,132 ~-10 192,190"
  cloud          | "66,168 ~190 64,100 ~165 164,98 ~175 170,166 ~-7 58,170"
}

pub fn Doodle.dots(self) -> List<Dot> {
  lines = flattened(figure(@strokes))
  var dots = List<Dot>()
  for index, line in lines {
    if index == 0 or lines[index - 1].to != line.from {
      dots.push(Dot { place: line.from, starts_stroke: true })
    }

    dots.push(Dot { place: line.to })
  }

  dots
}
