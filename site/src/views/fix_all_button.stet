import icons
import ../rules/advice { Advice }
import ../rules/pixels { ToolbarSize }
import ../state/comparison
import ../state/fix_all
import ../state/message
import ../state/saved
import ../state/toolbar

pub view FixAllButton() {
  fn press() {
    swapped = fix_all.run()
    left = comparison.clashes.size
    message.show(summary(swapped, left), kind: if left == 0 { :success } else { :warning })
  }

  <button class="small fix" on.click={press()}>
    <icons.Icon name={icons.wand_sparkles}/>"Fix all"
  </button>
}

fn summary(swapped: Int, left: Int) -> Text {
  done = "Swapped {swapped.with_noun("icon", "icons")}."
  if left == 0 { return done }

  rest = "{left.with_noun("pair is", "pairs are")} left. {in_words(fix_all.find_advice())}"
  if swapped == 0 { rest } else { "{done} {rest}" }
}

fn in_words(advice: Advice) -> Text {
  match advice {
    :release_for_exact(place) =>
      "Release {toolbar.shown_picks[place].pick.label.text}, which has an exact alternative."
    :choose_by_hand => "No alternative is exact, so choose one by hand."
    :release => "Only held picks have alternatives, so release one."
    :no_swap if ToolbarSize.all.any(size => size.pixels > saved.size.pixels) =>
      "No swap would help. Try a larger size, or fewer icons."
    :no_swap => "No swap would help. Try fewer icons."
  }
}
