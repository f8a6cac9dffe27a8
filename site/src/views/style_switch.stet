import ../catalog/icon { Style }
import ../rules/tray { Switched }
import ../state/message
import ../state/toolbar

const labels_shown = 3

pub view StyleSwitch() {
  fn switch_to(style: Style) {
    switched = toolbar.switch_style(style)
    message.show(
      summary(switched, style),
      kind: if switched.left.is_empty() { :success } else { :info },
    )
  }

  <div class="styles" role="group" aria-label="Switch the tray's style">
    <button class="small" on.click={switch_to(:solid)}>"All solid"</button>
    <button class="small" on.click={switch_to(:outline)}>"All outline"</button>
  </div>
}

fn summary(switched: Switched, style: Style) -> Text {
  changed = if switched.changed == 0 {
    "No icon"
  } else {
    switched.changed.with_noun("icon", "icons")
  }

  left = switched.left.size
  if left == 0 { return "{changed} changed." }

  other: Style = if style == :solid { :outline } else { :solid }
  lead = if left > labels_shown { ", including" } else { ":" }
  named = in_words(switched.left[..min(left, labels_shown)].map(label => label.text))
  "{changed} changed. {left.with_noun("is", "are")} still {other.name}{lead} {named}."
}

fn in_words(labels: [Text]) -> Text {
  require not labels.is_empty()

  last = labels.size - 1
  if last == 0 { labels[0] } else { "{labels[..last].join(", ")} and {labels[last]}" }
}
