import html
import ../catalog/catalog
import ./helpers { thumbnails_named }

// Reads one attribute of each `tag` back out of the text.
fn attributes(svg: Str, tag: Str, name: Str) -> List<Text> {
  var values = List<Text>()
  for token in html.tokens(svg) {
    if token is :start(found) and found.name == tag and found.get(name) is some(value) {
      values.push(value)
    }
  }

  values
}

test "any picks read back by name and in order" (choices: List<u16>, format: Format) {
  icons = catalog.build()
  picks =
    choices.map(choice => Thumbnail { icon: icons[Int(choice) % icons.size], ink: [], glance: [] })
  expect attributes(svg_text(picks, format), format.tag, "id")
    == picks.map(pick => "icon-{pick.icon.name}")
}

test "a strip sets each icon's own strokes side by side" {
  svg = svg_text(thumbnails_named("plus minus"), :strip)
  expect attributes(svg, "svg", "width") == ["64"]
  expect attributes(svg, "g", "transform") == ["translate(4 4)", "translate(36 4)"]
  expect attributes(svg, "path", "d") == ["M5 12L19 12M12 5L12 19", "M5 12L19 12"]
}

test "only a solid icon with something cut out has a mask, which is its own" {
  svg = svg_text(thumbnails_named("card-solid star-solid lock-solid card"), :sprite)
  expect attributes(svg, "mask", "id") == ["cuts-card-solid", "cuts-lock-solid"]
  expect attributes(svg, "path", "mask") == ["url(#cuts-card-solid)", "url(#cuts-lock-solid)"]
  expect attributes(svg, "path", "fill").size == 3
  expect attributes(svg, "path", "d")[0] == "M2 10L22 10"
}
