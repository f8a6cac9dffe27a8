import icons
import ../catalog/icon { Icon }
import ../rules/alternatives { is_exact, lost_keywords, shared_keywords }
import ../rules/pixels { ToolbarSize }
import ../state/comparison
import ../state/fix_all
import ../state/message
import ../state/saved
import ../state/toolbar
import ./glyph { Glyph }

const offers_shown = 4

// The best few alternatives for one pick, each of which swaps in at a click.
pub view Offers(token: Text, original: Icon) {
  live offers = comparison.offers_for(token)

  if @offers.is_empty() {
    <p class="none">"Nothing with this meaning stands apart from the tray."</p>
  } else {
    <p>"Swap it for"</p>
    <div class="offers">
      for offer in @offers[..min(@offers.size, offers_shown)] key offer.icon.name {
        <Offer token={token} original={original} icon={offer.icon}/>
      }
    </div>
  }
}

view Offer(token: Text, original: Icon, icon: Icon) {
  live summary = "{icon.name} · {shared_keywords(original, icon).join(", ")}"
  live caveat = caveat_for(icon, original)

  <button
    class="plain offer"
    class.inexact={@caveat is not none}
    aria-label="Swap {original.name} for {icon.name}"
    aria-description={@caveat}
    data-tip={if @caveat is some(caveat) { "{@summary} · {caveat}" } else { @summary }}
    on.click={comparison.take_offer(token, icon.name)}
  >
    <Glyph icon={icon} size={22}/>
    <span class="sr-only">{icon.name}</span>
    if @caveat is not none { <icons.Icon class="unequal" name={icons.equal_not}/> }
  </button>
}

// Says what a swap would change, unless it's exact.
fn caveat_for(offer: Icon, original: Icon) -> Text? {
  if is_exact(offer, original) { return none }
  lost = lost_keywords(offer, original)
  var changes = List<Text>()
  if not lost.is_empty() { changes.push("loses {lost.join(", ")}") }
  if offer.is_solid() != original.is_solid() {
    changes.push(if offer.is_solid() { "becomes solid" } else { "becomes outline" })
  }

  "Not exact: {changes.join("; ")}"
}

pub view FixAll() {
  fn press() {
    swapped = fix_all.run()
    left = comparison.clashes.size
    done = "Swapped {swapped.with_noun("icon", "icons")}."
    if left == 0 {
      message.show(done, kind: :success)
      return
    }

    advice = match fix_all.find_advice() {
      :release_for_exact(place) =>
        "Release {toolbar.shown_picks[place].pick.label.text}, which has an exact alternative."
      :choose_by_hand => "No alternative is exact, so choose one by hand."
      :release => "Only held picks have alternatives, so release one."
      :no_swap if ToolbarSize.all.any(size => size.pixels > saved.size.pixels) =>
        "No swap would help. Try a larger size, or fewer icons."
      :no_swap => "No swap would help. Try fewer icons."
    }

    rest = "{left.with_noun("pair is", "pairs are")} left. {advice}"
    message.show(if swapped == 0 { rest } else { "{done} {rest}" }, kind: :warning)
  }

  <button class="small fix" on.click={press()}>
    <icons.Icon name={icons.wand_sparkles}/>"Fix all"
  </button>
}
