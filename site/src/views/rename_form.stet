import browser
import icons
import ../rules/label { Refusal, id_for, max_characters }
import ../rules/pick { Pick }
import ../state/toolbar
import ./tool_button { ToolButton }

pub view RenameForm(pick: Pick, on.close) {
  var typed = pick.label.text
  live refusal = toolbar.refusal_of(pick.token, @typed)

  // The browser only keeps the field in view, and not the lines below it.
  task keep_in_view {
    restart on @typed

    Window.scroll_into_view("rename-{pick.token}")
  }

  fn accept() {
    // If it's refused, the form stays, and already says why.
    toolbar.rename(pick.token, @typed) catch _ { return }
    on.close()
  }

  <form id="rename-{pick.token}" on.submit={accept()} on.keydown.escape={on.close()}>
    <input
      aria-label="Label for {pick.name}"
      aria-describedby="id-{pick.token} refusal-{pick.token}"
      aria-invalid={@refusal is not none}
      autocomplete="off"
      enterkeyhint="done"
      autofocus
      value={edit @typed}
      on.mount={element.select()}
    />
    <ToolButton label="Accept the label" icon={icons.check} on.click={accept()}/>
    <ToolButton label="Cancel renaming" icon={icons.x} on.click={on.close()}/>
    <p id="id-{pick.token}" class="id">{id_for(@typed) else "No id"}</p>
    <p id="refusal-{pick.token}" class="refusal danger" role="alert">
      if @refusal is some(refusal) { {reason(refusal)} }
    </p>
  </form>
}

fn reason(refusal: Refusal) -> Text {
  match refusal {
    :empty => "A label can't be empty."
    :too_long => "A label can't be over {max_characters} characters."
    :no_id => "An id needs a letter from A to Z, or a digit from 0 to 9."
    :taken(other) => "“{other.text}” already has this id."
  }
}
