// Finds an icon's twin, which is the same picture in the other style.
import ../catalog/icon { Icon }
import ./likeness { Thumbnail }

pub fn icon_named(catalog: [Thumbnail], name: Str) -> read Icon? {
  claim (result is none) == every entry in catalog { entry.icon.name != name }
  claim if result is some(icon) {
    icon.name == name and any entry in catalog { identical(entry.icon, icon) }
  }

  catalog.first_where(entry => entry.icon.name == name)?.icon
}

// It's none for an icon that has no twin, or that the catalog lacks.
pub fn twin_of(catalog: [Thumbnail], name: Str) -> read Icon? {
  claim if result is some(twin) {
    identical(icon_named(catalog, twin.name), some(twin))
      and icon_named(catalog, name) is some(own)
      and are_twins(own, twin)
  }

  // No twin is missed.
  claim every entry in catalog {
    if icon_named(catalog, name) is some(own)
        and icon_named(catalog, entry.icon.name) is some(other)
        and are_twins(own, other) {
      result?.name == other.name
    }
  }

  icon = try icon_named(catalog, name)
  twin_name: Text = if icon.is_solid() { try name.strip_suffix("-solid") } else { "{name}-solid" }
  twin = try icon_named(catalog, twin_name)
  says_the_same = twin.meaning == icon.meaning and twin.subject == icon.subject
  if says_the_same and twin.style() != icon.style() { twin } else { none }
}

spec fn are_twins(first: Icon, second: Icon) -> Bool {
  first.meaning == second.meaning
    and first.subject == second.subject
    and (is_solid_of(first, second) or is_solid_of(second, first))
}

spec fn is_solid_of(solid: Icon, outline: Icon) -> Bool {
  solid.is_solid() and not outline.is_solid() and solid.name == outline.name + "-solid"
}
