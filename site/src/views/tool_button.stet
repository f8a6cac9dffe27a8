import icons

// A small button that shows only an icon, and has its label as a tooltip.
pub view ToolButton(label: Str, icon: icons.Drawing, ...button) {
  <button type="button" class="ghost icon small" aria-label={label} data-tip={label} ...>
    <icons.Icon name={icon}/>
  </button>
}
