// Writes the tray as SVG text.
import ../catalog/icon { Icon }
import ../drawing/geometry { path_data }
import ./export_spec { element, has_plain_names, id_of, root_tag, spells_out }
import ./label { Label }
import ./pick { ShownPick }

pub table Format | label: Str | tag: Str {
  strip          | "Strip"    | "g"
  sprite         | "Sprite"   | "symbol"
}

// In a strip, each icon has a square this wide, which leaves a margin of 4.
const cell = 32

const pen = `fill="none" stroke="currentColor" stroke-width="2" `
  + `stroke-linecap="round" stroke-linejoin="round"`

pub fn svg_text(shown_picks: [ShownPick], format: Format) -> Text {
  claim if has_plain_names(shown_picks) {
    spells_out(result.bytes.parts('\n'), shown_picks, format)
  }

  // However an icon is written, whoever reads the file finds it under its pick's id and in its
  // place.
  claim if has_plain_names(shown_picks) {
    every place, shown in shown_picks {
      id_of(result.bytes.parts('\n')[place + 1]) == shown.pick.label.id
    }
  }

  svg_lines(shown_picks, format).join("\n")
}

fn svg_lines(shown_picks: [ShownPick], format: Format) -> List<Text> {
  claim spells_out(result.map(line => line.bytes), shown_picks, format)
  claim if has_plain_names(shown_picks) {
    every line in result { not line.bytes.has('\n') }
  }

  claim if has_plain_names(shown_picks) {
    every place, shown in shown_picks { id_of(result[place + 1]) == shown.pick.label.id }
  }

  var lines: List<Text> = [opening(shown_picks.size, format)]
  for place, shown in shown_picks {
    lines.push(entry(shown.thumbnail.icon, shown.pick.label, place, format))
  }

  lines.push("</svg>")
  lines
}

fn opening(count: Size, format: Format) -> Text {
  claim result.bytes == root_tag(count, format)
  claim not result.bytes.has('\n')

  size: Text = match format {
    :strip => "width=\"{count * cell}\" height=\"{cell}\" viewBox=\"0 0 {count * cell} {cell}\""
    // Hiding a sprite with `display: none` would stop its masks from working.
    :sprite => `width="0" height="0" style="position:absolute"`
  }

  "<svg xmlns=\"http://www.w3.org/2000/svg\" {size}>"
}

fn entry(icon: Icon, label: Label, place: Size, format: Format) -> Text {
  claim result.bytes == element(icon, label.id, place, format)
  claim icon.name.bytes.has('\n') or not result.bytes.has('\n')
  claim id_of(result) == label.id

  position: Text = match format {
    :strip => "transform=\"translate({place * cell + 4} 4)\""
    :sprite => `viewBox="0 0 24 24"`
  }

  strokes = "<path d=\"{path_data(icon.drawing.strokes)}\"/>"
  "  <{format.tag} id=\"{label.id}\" {position} {pen}>{fill(icon)}{strokes}</{format.tag}>"
}

fn fill(icon: Icon) -> Text {
  if not icon.is_solid() { return "" }
  body = "d=\"{path_data(icon.drawing.fill)}\" fill=\"currentColor\" stroke=\"none\""
  if icon.drawing.cuts.is_empty() { return "<path {body}/>" }
  paper = `<rect width="24" height="24" fill="white" stroke="none"/>`
  cuts = "<path d=\"{path_data(icon.drawing.cuts)}\" stroke=\"black\"/>"
  "<mask id=\"cuts-{icon.name}\">{paper}{cuts}</mask><path {body} mask=\"url(#cuts-{icon.name})\"/>"
}
