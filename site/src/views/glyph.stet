import ../catalog/icon { Icon }
import ../drawing/geometry { path_data }

// Draws an icon in the color of the text around it.
pub view Glyph(icon: Icon, size: Int) {
  <svg
    class="glyph"
    viewBox="0 0 24 24"
    style.width="{size}px"
    style.height="{size}px"
    aria-hidden="true"
  >
    if icon.is_solid() { <Fill icon={icon}/> }
    <path d={path_data(icon.drawing.strokes)}/>
  </svg>
}

view Fill(icon: Icon) {
  // One icon can be in several places on the page, and each needs a mask of its own.
  var mask_id = Random.below(1 << 48)

  <mask id="cut-{@mask_id}">
    <rect width="24" height="24" fill="white" stroke="none"/>
    <path d={path_data(icon.drawing.cuts)} stroke="black"/>
  </mask>
  <path
    d={path_data(icon.drawing.fill)}
    fill="currentColor"
    stroke="none"
    mask="url(#cut-{@mask_id})"
  />
}
