import html
import math { tau }
import ../catalog/catalog
import ../drawing/drawing { Drawing, stroke_width }
import ../drawing/geometry { Figure, Point, Segment }
import ./helpers { shown_picks_named, thumbnails_named }
import ./likeness { Thumbnail, shrink }
import ./pixels { rendered }
import ./pick { Pick }

fn labeled(thumbnail: Thumbnail, text: Str) -> ShownPick {
  ShownPick { pick: Pick { token: text, name: thumbnail.icon.name, label: Label(text) }, thumbnail }
}

fn by_name(thumbnail: Thumbnail) -> ShownPick { labeled(thumbnail, thumbnail.icon.name) }

// Reads one attribute of each `tag` back out of the text.
fn attributes(svg: Str, tag: Str, name: Str) -> List<Text> {
  var values = List<Text>()
  for token in html.tokens(svg) {
    if token is :start(found) and found.name == tag and found.get(name) is some(value) {
      values.push(value)
    }
  }

  values
}

test "any picks read back by name and in order" (choices: List<u16>, format: Format) {
  icons = catalog.build()
  thumbnails =
    choices.map(choice => Thumbnail { icon: icons[Int(choice) % icons.size], ink: [], glance: [] })
  expect attributes(svg_text(thumbnails.map(by_name), format), format.tag, "id")
    == thumbnails.map(thumbnail => "icon-{thumbnail.icon.name}")
}

test "a label changes its icon's id, and nothing else" (format: Format) {
  card = thumbnails_named("card-solid")[0]
  expect svg_text([labeled(card, `Q&A <b>"x"`)], format)
    == svg_text([by_name(card)], format).replace(`"icon-card-solid"`, `"icon-q-a-b-x"`)
}

test "a strip sets each icon's own strokes side by side" {
  svg = svg_text(shown_picks_named("plus minus"), :strip)
  expect attributes(svg, "svg", "width") == ["64"]
  expect attributes(svg, "g", "transform") == ["translate(4 4)", "translate(36 4)"]
  expect attributes(svg, "path", "d") == ["M5 12L19 12M12 5L12 19", "M5 12L19 12"]
}

test "only a solid icon with something cut out has a mask, which is its own" {
  svg = svg_text(shown_picks_named("card-solid star-solid lock-solid card"), :sprite)
  expect attributes(svg, "mask", "id") == ["cuts-card-solid", "cuts-lock-solid"]
  expect attributes(svg, "path", "mask") == ["url(#cuts-card-solid)", "url(#cuts-lock-solid)"]
  expect attributes(svg, "path", "fill").size == 3
  expect attributes(svg, "path", "d")[0] == "M2 10L22 10"
}

test "an export has the pen and the grid that its icons were judged with" {
  format = each(Format.strip, :sprite)
  svg = svg_text(shown_picks_named("card-solid"), format)
  expect attributes(svg, format.tag, "stroke-width")[0].to_float() == stroke_width
  expect attributes(svg, "rect", "fill") == ["white"]
  if format == :sprite { expect attributes(svg, "symbol", "viewbox") == ["0 0 24 24"] }
}

// Reads a path as the SVG standard defines it.
fn read_path(path: Str) -> Figure {
  var spaced: Text = path
  for letter in ["M", "L", "A", "Z"] { spaced = spaced.replace(letter, ";{letter} ") }

  var segments = Figure(), start = Point { x: 0.0, y: 0.0 }, from = start
  for command in spaced.split(';').list()[1..] {
    words = command.words().list()
    segment = match words {
      ["M" | "L", x, y] => Segment { from, to: read_point(x, y) }
      ["Z"] => Segment { from, to: start }
      ["A", radius, other_radius, "0", large, sweep, x, y] if radius == other_radius =>
        arc(from, read_point(x, y), read_number(radius), large == "1", sweep == "1")
      else => panic("an unknown command")
    }

    if words[0] == "M" { start = segment.to } else { segments.push(segment) }
    from = segment.to
  }

  segments
}

// A radius that's too short to reach is taken as just long enough.
fn arc(from: Point, to: Point, radius: F64, is_large: Bool, is_clockwise: Bool) -> Segment {
  small_turn = 2.0 * min(from.distance_to(to) / (2.0 * radius), 1.0).asin()
  turn = if is_large { tau - small_turn } else { small_turn }
  Segment { from, to, bend: if is_clockwise { turn } else { -turn } }
}

fn read_point(x: Str, y: Str) -> Point { Point { x: read_number(x), y: read_number(y) } }

fn read_number(word: Str) -> F64 { word.to_float() else panic("a bad number") }

// The tray, the export and the export's claims all use `path_data`, so a slip there would leave
// them in agreement. The pixels that clashes are judged by don't use it.
test "every icon's exported paths read back as the pixels that were judged" {
  set_time_limit(120s)
  var different = List<Text>()
  for icon in catalog.build() {
    thumbnail = shrink(icon, :large)
    drawing = match attributes(svg_text([by_name(thumbnail)], :strip), "path", "d")
        .map(path => read_path(path)) {
      [strokes] => Drawing { strokes }
      [body, strokes] => Drawing { strokes, fill: body }
      [cuts, body, strokes] => Drawing { strokes, fill: body, cuts }
      else => panic("too many paths")
    }

    // A path's numbers are rounded to a hundredth of a unit, and a whole unit is 255 of ink.
    var worst = 0
    for pixel, ink in rendered(drawing, :large) {
      worst = max(worst, (Int(ink) - thumbnail.ink[pixel]).abs())
    }

    if worst > 8 { different.push("{icon.name} by {worst}") }
  }

  expect different == []
}
