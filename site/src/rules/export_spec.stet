// What an export has to say. This shares no text with export.stet, so that a slip there can't
// change the claims too.
import ../catalog/icon { Icon }
import ../drawing/geometry { path_data }
import ./export { Format }
import ./pick { ShownPick }

// An export doesn't escape names, and the catalog has none that would need it.
pub spec fn has_plain_names(shown_picks: [ShownPick]) -> Bool {
  every shown in shown_picks {
    not shown.thumbnail.icon.name.bytes.has('\n') and not shown.thumbnail.icon.name.bytes.has('"')
  }
}

// Between the opening and closing tags there's one line for each pick, in order, and no other.
pub spec fn spells_out(lines: [[u8]], shown_picks: [ShownPick], format: Format) -> Bool {
  lines.size == shown_picks.size + 2
    and lines[0] == root_tag(shown_picks.size, format)
    and lines[shown_picks.size + 1] == "</svg>"
    and every place, shown in shown_picks {
      lines[place + 1] == element(shown.thumbnail.icon, shown.pick.label.id, place, format)
    }
}

// The first value that's in quotes on a line.
pub spec fn id_of(line: [u8]) -> [u8] { line.parts('"').get(1) else [] }

pub spec fn root_tag(count: Int, format: Format) -> [u8] {
  `<svg xmlns="http://www.w3.org/2000/svg" `.bytes + match format {
    :strip => "width=\"{32 * count}\" height=\"32\" viewBox=\"0 0 {32 * count} 32\">".bytes
    :sprite => `width="0" height="0" style="position:absolute">`.bytes
  }
}

pub spec fn element(icon: Icon, id: Str, place: Int, format: Format) -> [u8] {
  pen = `fill="none" stroke="currentColor" stroke-width="2" stroke-linecap="round"`.bytes
    + ` stroke-linejoin="round">`
  match format {
    :strip => "  <g id=\"{id}\" transform=\"translate({32 * place + 4} 4)\" ".bytes
      + pen
      + painting(icon)
      + "</g>"
    :sprite =>
      "  <symbol id=\"{id}\" viewBox=\"0 0 24 24\" ".bytes + pen + painting(icon) + "</symbol>"
  }
}

// The strokes go on top of the fill. A mask keeps what's white, and erases what's black.
spec fn painting(icon: Icon) -> [u8] {
  strokes = "<path d=\"{path_data(icon.drawing.strokes)}\"/>".bytes
  if icon.drawing.fill.size == 0 { return strokes }
  fill = "<path d=\"{path_data(icon.drawing.fill)}\" fill=\"currentColor\" stroke=\"none\"".bytes
  if icon.drawing.cuts.size == 0 { return fill + "/>" + strokes }
  "<mask id=\"cuts-{icon.name}\">".bytes
    + `<rect width="24" height="24" fill="white" stroke="none"/>`
    + "<path d=\"{path_data(icon.drawing.cuts)}\" stroke=\"black\"/></mask>"
    + fill
    + " mask=\"url(#cuts-{icon.name})\"/>"
    + strokes
}
