import icons
import ../catalog/icon { Icon }
import ../rules/alternatives { is_exact, lost_keywords, shared_keywords }
import ../state/comparison
import ./glyph { Glyph }

const offers_shown = 4

// The best few alternatives for one pick, each of which swaps in at a click.
pub view Offers(token: Text, original: Icon) {
  live offers = comparison.offers_for(token)

  if @offers.is_empty() {
    <p class="none">"Nothing with this meaning stands apart from the tray."</p>
  } else {
    <p>"Swap it for"</p>
    <div class="offers">
      for offer in @offers[..min(@offers.size, offers_shown)] key offer.icon.name {
        <Offer token={token} original={original} icon={offer.icon}/>
      }
    </div>
  }
}

view Offer(token: Text, original: Icon, icon: Icon) {
  live summary = "{icon.name} · {shared_keywords(original, icon).join(", ")}"
  live caveat = caveat_for(icon, original)

  <button
    class="plain offer"
    class.inexact={@caveat is not none}
    aria-label="Swap {original.name} for {icon.name}"
    aria-description={@caveat}
    data-tip={if @caveat is some(caveat) { "{@summary} · {caveat}" } else { @summary }}
    on.click={comparison.take_offer(token, icon.name)}
  >
    <Glyph icon={icon} size={22}/>
    <span class="sr-only">{icon.name}</span>
    if @caveat is not none { <icons.Icon class="unequal" name={icons.equal_not}/> }
  </button>
}

// Says what a swap would change, unless it's exact.
fn caveat_for(offer: Icon, original: Icon) -> Text? {
  if is_exact(offer, original) { return none }
  lost = lost_keywords(offer, original)
  var changes = List<Text>()
  if not lost.is_empty() { changes.push("loses {lost.join(", ")}") }
  if offer.is_solid() != original.is_solid() {
    changes.push(if offer.is_solid() { "becomes solid" } else { "becomes outline" })
  }

  "Not exact: {changes.join("; ")}"
}
