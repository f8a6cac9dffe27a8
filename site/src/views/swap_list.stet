import icons
import ../catalog/icon { Icon }
import ../state/fix_all
import ./glyph { Glyph }
import ./tool_button { ToolButton }

pub view SwapList() {
  if fix_all.swaps.is_empty() { return }

  <section class="swaps" aria-label="What Fix all changed">
    <header>
      <h3>"What Fix all changed"</h3>
      <ToolButton label="Dismiss the list" icon={icons.x} on.click={fix_all.dismiss_swaps()}/>
    </header>
    <ol>
      for swap in fix_all.swaps key swap.label {
        <li>
          <b>{swap.label}</b>
          <NamedIcon icon={swap.before}/>
          <span class="to" role="img" aria-label="to"><icons.Icon name={icons.arrow_right}/></span>
          <NamedIcon icon={swap.after}/>
        </li>
      }
    </ol>
  </section>
}

view NamedIcon(icon: Icon) {
  <span class="named"><Glyph icon={icon} size={20}/>{icon.name}</span>
}
