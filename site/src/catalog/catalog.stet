import ./compose { stroke_icon }
import ./hosts
import ./icon { Icon }
import ./marks { Mark }
import ./media
import ./objects

// Builds every icon. The simplest come first, so that the gallery opens on a variety.
pub fn build() -> List<Icon> {
  bases = hosts.bases + objects.bases + media.bases
  icons = bases.flat_map(base => base.icons()) + Mark.all.map(stroke_icon)
  icons.sorted_by(icon => (icon.is_solid(), Int(icon.build)))
}
