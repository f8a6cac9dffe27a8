import browser
import icons
import ../drawing/geometry { Point }
import ../rules/doodles { Doodle }
import ../rules/rounding { nearest_pixel }
import ../rules/sketch { Dot }
import ../state/finder
import ./tool_button { ToolButton }

pub view SketchPad() {
  <section aria-label="Sketch">
    <header>
      <h2>"Sketch a shape"</h2>
      <ToolButton
        label="Undo on the pad"
        icon={icons.undo_2}
        disabled={not finder.can_undo_sketch}
        on.click={finder.undo_sketch()}
      />
      <ToolButton
        label="Clear sketch"
        icon={icons.eraser}
        disabled={finder.dots.is_empty()}
        on.click={finder.replace_sketch([])}
      />
    </header>
    <div class="frame">
      <Paper/>
    </div>
    <p class="doodles">
      "Or try a"
      for doodle in Doodle.all {
        <button
          class="small"
          aria-label="Sketch a {doodle.name}"
          on.click={finder.replace_sketch(doodle.dots())}
        >
          {doodle.name}
        </button>
      }
    </p>
  </section>
}

view Paper() {
  // The stroke that's being drawn joins the sketch only when its pointer lifts.
  var stroke: List<Dot> = []
  var pointer: Int? = none

  fn begin(event: PointerEvent) {
    if event.button != 0 or (@pointer else event.id) != event.id { return }
    @pointer = event.id
    @stroke = [Dot { place: place_of(event), starts_stroke: true }]
  }

  // A dot past the pad's edge is kept as it is. Clamping it would make the shape depend on its
  // place.
  fn extend(event: PointerEvent) {
    if @pointer != event.id { return }
    dot = Dot { place: place_of(event) }
    if @stroke.last() is some(last) and last.place != dot.place { @stroke.push(dot) }
  }

  fn end(event: PointerEvent, is_kept: Bool) {
    if @pointer != event.id { return }
    if is_kept {
      finder.add_stroke(@stroke)

      // Unlike a mouse, a finger leaves the focus in a field, which would keep Ctrl+Z for itself.
      if document.active_element?.as<browser.HTMLElement>() is some(focused) { focused.blur() }
    }

    @pointer = none
    @stroke = []
  }

  <svg
    id="pad"
    role="img"
    aria-label="Sketch pad"
    on.pointerdown={begin(event)}
    on.pointermove={extend(event)}
    on.pointerup={end(event, is_kept: true)}
    // A menu that opened in the middle of a stroke would swallow the pointer's lift.
    on.contextmenu={event.prevent_default()}
    on.pointercancel={end(event, is_kept: false)}
  >
    <path d={trail(finder.dots + @stroke)}/>
  </svg>
  if finder.dots.is_empty() and @stroke.is_empty() {
    <p class="hint">
      <icons.Icon name={icons.pencil_line}/>"Draw a rough outline, anywhere and at any size"
    </p>
  }
}

fn place_of(event: PointerEvent) -> Point { Point { x: event.x, y: event.y } }

fn trail(dots: [Dot]) -> Text {
  var path = ""
  for dot in dots {
    place = "{nearest_pixel(dot.place.x)} {nearest_pixel(dot.place.y)}"
    path.add(if dot.starts_stroke { "M{place}h0" } else { "L{place}" })
  }

  path
}
