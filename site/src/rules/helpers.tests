import ../catalog/catalog
import ../catalog/icon { Icon }
import ./label { Label }
import ./likeness { Thumbnail, shrink }
import ./pick { Pick, ShownPick }
import ./pixels { ToolbarSize }

// Looks up icons by their names, which are separated by spaces.
pub fn icons_named(names: Str) -> List<Icon> {
  icons = catalog.build()
  names.words()
    .list()
    .map(name => icons.first_where(icon => icon.name == name) else panic("no such icon"))
}

pub fn thumbnails_named(names: Str, size: ToolbarSize = :small) -> List<Thumbnail> {
  icons_named(names).map(icon => shrink(icon, size))
}

// Picks these icons, each under its own name, and holds those that `held` lists.
pub fn shown_picks_named(names: Str, held: Str = "") -> List<ShownPick> {
  thumbnails_named(names).map(thumbnail => {
    name = thumbnail.icon.name
    is_held = held.words().any(other => other == name)
    ShownPick { pick: Pick { token: name, name, label: Label(name), is_held }, thumbnail }
  })
}

pub fn names_of(thumbnails: [Thumbnail]) -> Text {
  thumbnails.map(thumbnail => thumbnail.icon.name).join(" ")
}
