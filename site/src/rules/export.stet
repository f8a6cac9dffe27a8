// Writes the tray as SVG text.
import ../catalog/icon { Icon }
import ../drawing/geometry { path_data }
import ./likeness { Thumbnail }

pub table Format | label: Str | tag: Str {
  strip          | "Strip"    | "g"
  sprite         | "Sprite"   | "symbol"
}

// In a strip, each icon has a square this wide, which leaves a margin of 4.
const cell = 32

const pen = `fill="none" stroke="currentColor" stroke-width="2" `
  + `stroke-linecap="round" stroke-linejoin="round"`

pub fn svg_text(picks: [Thumbnail], format: Format) -> Text { svg_lines(picks, format).join("\n") }

fn svg_lines(picks: [Thumbnail], format: Format) -> List<Text> {
  // Between the opening and closing tags there's one line for each pick, in order, and no other.
  claim result.size == picks.size + 2
  claim result[0] == opening(picks.size, format) and result.last() == "</svg>"
  claim every place, pick in picks { result[place + 1] == entry(pick.icon, place, format) }

  var lines: List<Text> = [opening(picks.size, format)]
  for place, pick in picks { lines.push(entry(pick.icon, place, format)) }

  lines.push("</svg>")
  lines
}

fn opening(count: Size, format: Format) -> Text {
  size: Text = match format {
    :strip => "width=\"{count * cell}\" height=\"{cell}\" viewBox=\"0 0 {count * cell} {cell}\""
    // Hiding a sprite with `display: none` would stop its masks from working.
    :sprite => `width="0" height="0" style="position:absolute"`
  }

  "<svg xmlns=\"http://www.w3.org/2000/svg\" {size}>"
}

fn entry(icon: Icon, place: Size, format: Format) -> Text {
  position: Text = match format {
    :strip => "transform=\"translate({place * cell + 4} 4)\""
    :sprite => `viewBox="0 0 24 24"`
  }

  strokes = "<path d=\"{path_data(icon.drawing.strokes)}\"/>"
  "  <{format.tag} id=\"icon-{icon.name}\" {position} {pen}>{fill(icon)}{strokes}</{format.tag}>"
}

fn fill(icon: Icon) -> Text {
  if not icon.is_solid() { return "" }
  body = "d=\"{path_data(icon.drawing.fill)}\" fill=\"currentColor\" stroke=\"none\""
  if icon.drawing.cuts.is_empty() { return "<path {body}/>" }
  paper = `<rect width="24" height="24" fill="white" stroke="none"/>`
  cuts = "<path d=\"{path_data(icon.drawing.cuts)}\" stroke=\"black\"/>"
  "<mask id=\"cuts-{icon.name}\">{paper}{cuts}</mask><path {body} mask=\"url(#cuts-{icon.name})\"/>"
}
