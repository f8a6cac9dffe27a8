import ../rules/pick { Pick }

// A pick's label, and under it the icon's name if that differs.
pub view Caption(pick: Pick) {
  <span class="caption">
    <span>{pick.label.text}</span>
    if pick.has_own_label() { <small>{pick.name}</small> }
  </span>
}
