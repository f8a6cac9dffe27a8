import ../rules/likeness { Thumbnail }

const shades = 8

// Magnifies an icon's pixels. The ink that `other` has too is gray, and the rest is in color.
pub view PixelLoupe(thumbnail: Thumbnail, other: Thumbnail, side: Int) {
  live shared =
    List.filled_by(thumbnail.ink.size, pixel => min(thumbnail.ink[pixel], other.ink[pixel]))
  live own = List.filled_by(thumbnail.ink.size, pixel => thumbnail.ink[pixel] - @shared[pixel])

  <svg
    class="loupe"
    viewBox="0 0 {side} {side}"
    role="img"
    aria-label="The pixels that tell {thumbnail.icon.name} from {other.icon.name}"
  >
    <g class="shared"><Shaded ink={@shared} side={side}/></g>
    <g class="own"><Shaded ink={@own} side={side}/></g>
  </svg>
}

// A path for each shade is far cheaper to draw than an element for each pixel.
view Shaded(ink: [u8], side: Int) {
  for shade in 1..=shades {
    <path d={squares(ink, side, shade)} opacity={F64(shade) / F64(shades)}/>
  }
}

fn squares(ink: [u8], side: Int, shade: Int) -> Text {
  var path = ""
  for pixel, amount in ink {
    if (Int(amount) * shades + 127) / 255 == shade {
      path.add("M{pixel % side} {pixel / side}h1v1h-1z")
    }
  }

  path
}

expect squares([0, 255, 250, 128], 2, 8) == "M1 0h1v1h-1zM0 1h1v1h-1z"
expect squares([0, 255, 250, 128], 2, 4) == "M1 1h1v1h-1z"
