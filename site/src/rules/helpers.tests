import ../catalog/catalog
import ../catalog/icon { Icon }
import ./likeness { Thumbnail, shrink }
import ./pixels { ToolbarSize }

// Looks up icons by their names, which are separated by spaces.
pub fn icons_named(names: Str) -> List<Icon> {
  icons = catalog.build()
  names.words()
    .list()
    .map(name => icons.first_where(icon => icon.name == name) else panic("no such icon"))
}

pub fn thumbnails_named(names: Str, size: ToolbarSize = :small) -> List<Thumbnail> {
  icons_named(names).map(icon => shrink(icon, size))
}

pub fn names_of(thumbnails: [Thumbnail]) -> Text {
  thumbnails.map(thumbnail => thumbnail.icon.name).join(" ")
}
