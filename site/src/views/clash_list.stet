import icons
import ../rules/clashes { Clash }
import ../rules/likeness { Strictness }
import ../state/comparison
import ../state/saved
import ../state/toolbar
import ./caption { Caption }
import ./fix_all_button { FixAllButton }
import ./offers { Offers }
import ./pixel_loupe { PixelLoupe }
import ./swap_list { SwapList }

// A large tray can have thousands of clashes, so their cards are drawn a few at a time.
const cards_at_a_time = 6

pub view ClashList() {
  var card_limit = cards_at_a_time

  <section aria-label="Look-alikes">
    <Verdict/>
    <SwapList/>
    if not comparison.clashes.is_empty() {
      <p class="note">
        "Gray pixels are in both icons. " <b>"Orange"</b> " ones are all that tell them apart."
        <br/>
        "A swap marked " <b>"≠"</b> " isn't exact: it loses a keyword, or changes the style."
      </p>
    }
    for clash in comparison.clashes[..min(@card_limit, comparison.clashes.size)]
        key (clash.first, clash.second) {
      <Card clash={clash}/>
    }
    if comparison.clashes.size > @card_limit {
      <button on.click={@card_limit += cards_at_a_time}>"Show more pairs"</button>
    }
  </section>
}

view Verdict() {
  live count = comparison.clashes.size

  <div class="verdict" class.is-clear={@count == 0}>
    <icons.Icon
      class="sign"
      name={if @count == 0 { icons.circle_check } else { icons.triangle_alert }}
    />
    <div>
      <p role="status">
        if @count == 0 {
          "No look-alikes"
        } else {
          "{@count.with_noun("pair looks", "pairs look")} alike"
        }
        " at {saved.size.pixels} px"
      </p>
      <select
        aria-label="Strictness"
        value={saved.strictness}
        on.change={saved.set_strictness(value)}
      >
        for level in Strictness.all {
          <option value={level.name}>"{level.label}: from {level.limit}% alike"</option>
        }
      </select>
    </div>
    if @count > 0 { <FixAllButton/> }
  </div>
}

view Card(clash: Clash) {
  <article class="clash">
    <Side place={clash.first} other_place={clash.second}/>
    <p class="percent"><b>"{clash.percent}%"</b> " alike"</p>
    <Side place={clash.second} other_place={clash.first}/>
  </article>
}

view Side(place: Int, other_place: Int) {
  shown = toolbar.shown_picks.get(place) else return
  other = toolbar.thumbnails.get(other_place) else return

  <div class="half" tabindex="-1">
    <PixelLoupe thumbnail={shown.thumbnail} other={other} side={saved.size.pixels}/>
    <h3><Caption pick={shown.pick}/></h3>
    if shown.pick.is_held {
      <p class="held"><icons.Icon name={icons.pin}/>"Held, so its icon stays"</p>
      <button
        class="small"
        aria-label="Release {shown.pick.label.text}"
        on.click={toolbar.set_held(shown.pick.token, false)}
      >
        "Release"
      </button>
    } else {
      <Offers token={shown.pick.token} original={shown.thumbnail.icon}/>
    }
  </div>
}
