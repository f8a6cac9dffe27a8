// One entry in the tray: an icon, with its label and its hold.
import ./label { Label }
import ./likeness { Thumbnail }

pub data Pick {
  // This says which pick it is, in every tab, whatever becomes of its icon and its label.
  token: Text,
  // This is its icon's name.
  name: Text,
  label: Label,
  is_held: Bool = false,
}

// A label is the pick's own if it differs at all from the icon's name. A rename can make it so, and
// so can a swap or a switch of style, since a label stays when its icon changes.
pub fn Pick.has_own_label(self) -> Bool { @label.text != @name }

// What a pick has that picking its icon again wouldn't bring back.
pub type ReasonToStay = hold | own_label

// A click in the gallery only removes a pick that has no such reason.
pub fn Pick.reason_to_stay(self) -> ReasonToStay? {
  if @is_held { return :hold }
  if @has_own_label() { :own_label } else { none }
}

// A pick that the page can show, since its icon has been found in the catalog.
pub data ShownPick { pick: Pick, thumbnail: Thumbnail }
