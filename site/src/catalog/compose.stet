// Puts marks and base shapes together into icons.
import ../drawing/drawing { Drawing }
import ../drawing/geometry { Figure, Point, Spot, cleared_around }
import ../drawing/notation { figure }
import ./icon { Build, Icon, Look }
import ./marks { Mark }

const badge_spot = Spot { center: Point { x: 18.0, y: 18.0 }, scale: 0.5 }
const badge_clearance = 7.0

pub data Base {
  name: Text,
  keywords: Text,
  look: Look? = none,
  // This is the closed outline, which a solid icon fills.
  body: Text,
  // These lines are inside the body, and a solid icon cuts them out. An inset mark replaces them.
  details: Text = "",
  // These lines are drawn the same way in every style.
  extras: Text = "",
  insets: List<Mark> = [],
  inset_spot: Spot = spot(12.0, 12.0, 0.55),
  badges: List<Mark> = [],
  // A frame, such as a circle, adds nothing to what its mark says.
  is_frame: Bool = false,
}

pub fn spot(x: F64, y: F64, scale: F64) -> Spot { Spot { center: Point { x, y }, scale } }

pub fn stroke_icon(mark: Mark) -> Icon {
  drawing = Frozen.of(Drawing { strokes: figure(mark.strokes_alone()) })
  Icon {
    name: mark.label,
    meaning: words(mark.keywords),
    look: mark.look(),
    build: :stroke,
    drawing,
  }
}

// Returns the base alone, then with each of its insets, and then with each of its badges.
pub fn Base.icons(self) -> List<Icon> {
  plain = @both_styles(@name, :shape, words(@keywords), @look, figure(@details))
  plain + @insets.flat_map(mark => @with_inset(mark)) + @badges.map(mark => @with_badge(mark))
}

fn Base.with_inset(self, mark: Mark) -> List<Icon> {
  inside = @inset_spot.place(figure(mark.strokes))
  @both_styles("{@name}-{mark.label}", :inset, words(mark.keywords), mark.look(), inside)
}

fn Base.with_badge(self, mark: Mark) -> Icon {
  whole = figure(@body) + figure(@extras) + figure(@details)
  rest = cleared_around(whole, badge_spot.center, badge_clearance)
  meaning = words(mark.keywords)
  Icon {
    name: "{@name}-{mark.label}-badge",
    meaning,
    subject: @subject_beside(meaning),
    look: mark.look(),
    build: :badged,
    drawing: Frozen.of(Drawing { strokes: rest + badge_spot.place(figure(mark.strokes)) }),
  }
}

fn Base.both_styles(
  self,
  name: Str,
  build: Build,
  meaning: [Text],
  look: Look?,
  inside: Figure,
) -> List<Icon> {
  body = figure(@body)
  strokes = body + figure(@extras)
  lines = Frozen.of(Drawing { strokes: strokes + inside })
  filled = Frozen.of(Drawing { strokes, fill: body, cuts: inside })
  outline = Icon { name, meaning, subject: @subject_beside(meaning), look, build, drawing: lines }
  [outline, Icon { ..outline, name: "{name}-solid", drawing: filled }]
}

fn Base.subject_beside(self, meaning: [Text]) -> List<Text> {
  if @is_frame { [] } else { words(@keywords).filter(word => not meaning.has(word)) }
}

fn words(text: Str) -> List<Text> { text.words().list().map(word => "{word}") }
