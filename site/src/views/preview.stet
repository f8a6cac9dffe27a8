import ../rules/pixels { ToolbarSize }
import ../state/saved
import ../state/toolbar
import ./glyph { Glyph }

// Shows the picks at their real size, on a light toolbar and a dark one.
pub view Preview() {
  var is_squinting = false

  <div
    class="bars"
    class.squinting={@is_squinting}
    role="img"
    aria-label="The picks at {saved.size.pixels} pixels"
  >
    <Bar class="on-light"/>
    <Bar class="on-dark"/>
  </div>
  <div class="controls">
    <div class="segmented" role="group" aria-label="Toolbar size">
      for size in ToolbarSize.all {
        <button class="small" aria-pressed={size == saved.size} on.click={saved.set_size(size)}>
          "{size.pixels} px"
        </button>
      }
    </div>
    <label><input type="checkbox" role="switch" checked={edit @is_squinting}/>"Squint"</label>
  </div>
}

view Bar(...div) {
  <div class="bar" ...>
    for thumbnail in toolbar.thumbnails key thumbnail.icon.name {
      <Glyph icon={thumbnail.icon} size={saved.size.pixels}/>
    }
  </div>
}
