import icons
import widgets/menus
import ../rules/pick { Pick, ShownPick }
import ../state/comparison
import ../state/toolbar
import ./caption { Caption }
import ./glyph { Glyph }
import ./rename_form { RenameForm }
import ./replacing

// One pick in the tray.
pub view Chip(shown: ShownPick) {
  var is_renaming = false

  fn stop_renaming() {
    @is_renaming = false
    focus_pick(shown.pick.token)
  }

  pick = shown.pick

  <div class="pick" class.clashing={comparison.is_clashing(pick.token)}>
    <Glyph icon={shown.thumbnail.icon} size={18}/>
    if @is_renaming {
      <RenameForm pick={pick} on.close={stop_renaming()}/>
    } else {
      <Caption pick={pick}/>
      if pick.is_held {
        <span class="pin" role="img" aria-label="Held" data-tip="Held, so its icon stays">
          <icons.Icon name={icons.pin}/>
        </span>
      }
      <PickMenu pick={pick} on.rename={@is_renaming = true}/>
      <button
        class="plain tool"
        aria-label="Remove {pick.label.text}"
        on.click={toolbar.remove(pick.token)}
      >
        <icons.Icon name={icons.x}/>
      </button>
    }
  </div>
}

pub fn focus_pick(token: Text) { Window.focus("pick-{token}") }

view PickMenu(pick: Pick, on.rename) {
  <menus.Menu id="pick-{pick.token}" class="plain tool" aria-label="Change {pick.label.text}">
    view label() { <icons.Icon name={icons.chevron_down}/> }
    <menus.MenuItem on.click={on.rename()}>
      <icons.Icon name={icons.pencil}/>"Rename"
    </menus.MenuItem>
    <menus.MenuItem on.click={toolbar.set_held(pick.token, not pick.is_held)}>
      <icons.Icon name={if pick.is_held { icons.pin_off } else { icons.pin }}/>
      if pick.is_held { "Release" } else { "Hold" }
    </menus.MenuItem>
    <menus.MenuItem disabled={pick.is_held} on.click={replacing.start(pick.token)}>
      <icons.Icon name={icons.replace}/>"Replace"
    </menus.MenuItem>
  </menus.Menu>
}
