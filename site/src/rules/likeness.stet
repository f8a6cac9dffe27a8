// Says how alike two icons look at a toolbar's size.
import ../catalog/icon { Icon }
import ./pixels { ToolbarSize, blurred, rendered }

// A difference in ink counts by its square, since the eye catches one sharp difference sooner than
// many faint ones. A difference of this much counts for just its own size.
const plain_difference = 64

// Two icons clash if they're at least `limit` percent alike.
pub table Strictness | label: Str | limit: Int {
  lenient            | "Lenient"  | 88
  normal             | "Normal"   | 80
  strict             | "Strict"   | 70
}

// The largest toolbar's icons are 24 pixels a side.
pub type Pixels = List<u8> where it.size <= 24 * 24

// An icon at a toolbar's size. `ink` is what the screen shows, and `glance` is that blurred.
pub data Thumbnail { icon: Icon, ink: Pixels, glance: Pixels }

pub fn shrink(icon: Icon, size: ToolbarSize) -> Thumbnail {
  ink = rendered(icon.drawing, size)
  Thumbnail { icon, glance: blurred(ink, size), ink }
}

// Returns a percentage, which weighs the ink that two pictures share against the ink that differs.
pub fn likeness(first: Pixels, second: Pixels) -> Int {
  claim 0 <= result <= 100
  claim result == percentage(
    shared_ink(first, second, min(first.size, second.size)),
    differing_ink(first, second, min(first.size, second.size)),
  )

  var shared = 0, differing = 0
  for pixel in 0..min(first.size, second.size) {
    gap = Int(first[pixel]) - Int(second[pixel])
    shared += Int(min(first[pixel], second[pixel])) * plain_difference
    differing += gap * gap
  }

  if differing == 0 { 100 } else { shared * 100 / (shared + differing) }
}

pub fn do_clash(first: Thumbnail, second: Thumbnail, strictness: Strictness) -> Bool {
  // The other rules' claims are all stated by this function, so it's held to README.md's figures.
  spec from = match strictness {
    :lenient => 88
    :normal => 80
    :strict => 70
  }

  claim result == (likeness(first.glance, second.glance) >= from)

  likeness(first.glance, second.glance) >= strictness.limit
}

spec fn percentage(shared: Int, differing: Int) -> Int {
  if differing == 0 { 100 } else { shared * 100 / (shared + differing) }
}

// This spells out its weight, so that a slip in `plain_difference` can't change the claim too.
spec fn shared_ink(first: [u8], second: [u8], count: Int) -> Int {
  claim result >= 0

  if not (0 < count <= min(first.size, second.size)) { return 0 }
  shared_ink(first, second, count - 1) + Int(min(first[count - 1], second[count - 1])) * 64
}

spec fn differing_ink(first: [u8], second: [u8], count: Int) -> Int {
  claim result >= 0

  if not (0 < count <= min(first.size, second.size)) { return 0 }
  gap = Int(first[count - 1]) - Int(second[count - 1])
  differing_ink(first, second, count - 1) + gap * gap
}

// So putting the tray in another order can't make a clash or hide one.
pub proof fn clashes_are_mutual(first: Thumbnail, second: Thumbnail, strictness: Strictness) {
  claim do_clash(first, second, strictness) == do_clash(second, first, strictness)
}

pub proof fn an_icon_clashes_with_itself(thumbnail: Thumbnail, strictness: Strictness) {
  claim do_clash(thumbnail, thumbnail, strictness)
}
