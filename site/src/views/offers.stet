import icons
import widgets/toasts
import ../catalog/icon { Icon }
import ../rules/alternatives { shared_keywords }
import ../state/toolbar
import ./glyph { Glyph }

const offers_shown = 4

// The best few alternatives for one pick, each of which swaps in at a click.
pub view Offers(original: Icon) {
  live offers = toolbar.offers_for(original.name)

  if @offers.is_empty() {
    <p class="none">"Nothing with this meaning stands apart from the tray."</p>
  } else {
    <p>"Swap it for"</p>
    <div class="offers">
      for offer in @offers[..min(@offers.size, offers_shown)] key offer.icon.name {
        <Offer original={original} icon={offer.icon}/>
      }
    </div>
  }
}

view Offer(original: Icon, icon: Icon) {
  <button
    class="plain offer"
    aria-label="Swap {original.name} for {icon.name}"
    data-tip="{icon.name} · {shared_keywords(original, icon).join(", ")}"
    on.click={toolbar.swap(original.name, icon.name)}
  >
    <Glyph icon={icon} size={22}/>
    <span class="sr-only">{icon.name}</span>
  </button>
}

pub view FixAll() {
  fn fix_all() {
    swapped = toolbar.untangle()
    left = toolbar.warnings.size
    done = "Swapped {swapped.with_noun("icon", "icons")}."
    if left == 0 {
      toasts.show(done, kind: :success)
      return
    }

    advice = if toolbar.can_mend_by_hand() {
      "No alternative is exact, so choose one by hand."
    } else {
      "No swap would help. Try a larger size, or fewer icons."
    }

    rest = "{left.with_noun("pair is", "pairs are")} left. {advice}"
    toasts.show(if swapped == 0 { rest } else { "{done} {rest}" }, kind: :warning)
  }

  <button class="small fix" on.click={fix_all()}>
    <icons.Icon name={icons.wand_sparkles}/>"Fix all"
  </button>
}
