# Reviews

## 2027-01-08, of c885b31

**No bug was found.**

### What was tried

All of it was on the built page, in Chromium. The phone was emulated, and no screen reader was used.

- The ticket's six cases, and where a message falls at six widths from 992 to 1920 pixels.
- Some 1,300 random steps in two tabs, against a model written for the review: picking, removing,
  renaming, Hold, Replace, offers, Fix all, both styles, Undo, Redo, reloads and both exports. The
  trays, the switch's messages, and the exports' ids, order and paths all agreed with it.
- One sketch at six places, two of them over the pad's edge. The whole ranking was the same.
- Every pair of icons at 16 px, scored again from Chromium's painting of the export. The 914 flagged
  pairs were within 6 points of that, and no unflagged pair was over 83%.
- Double clicks, dragging, the keys, and switching style during a rename, a move or a Replace.
- Some thirty odd labels, with markup, emoji, control characters and unusual spaces. Each outlasted
  a reload. A space with no width (U+200B) isn't dropped from the ends, which doesn't affect the id.
- Full storage, a saved tray cut short, a frozen tab, Back to a cached page, and a phone by touch.
- Trays of 244 and all 398 icons. The slowest press took 1.2 seconds.

### For the owner to decide

None of these is a bug, but each was seen and could hurt a user. The likeliest come first.

1. **A double click on a picked icon in the gallery changes its id.** Pick file, rename it "New",
   hold it, and double-click its tile. The tile is ticked as before, but the pick was removed and
   added again: it's last, unheld, and labeled file, so icon-new becomes icon-file. Nothing says so,
   and two Undos bring it back. Should the gallery remove a held or renamed pick at a click?
2. **Empty asks nothing, and Undo is the only way back.** Empty a tray with labels, and then reload,
   or change the tray in another tab. The labels and holds are gone for good. You accepted that Undo
   doesn't outlast a reload, but that was before the tray held ids that code depends on.
3. **The switch's message doesn't say why a pick stayed.** With home-solid, home and a held bell,
   All solid says "No icon changed. 2 are still outline: home and bell." Both have twins, and the
   ticket says "every" pick. Is it right that they stay, and should the message give the reason?
4. **A message outlasts the tray that it counted.** Press All solid and then Undo, and "8 icons
   changed." stays for the rest of its five seconds. Quick presses show several counts at once.
5. **An id drops letters outside A–Z.** "Größe" gives icon-gr-e, and "Добавить 2" gives icon-2. The
   form shows the id first, and you asked for this rule.
6. **Some near shapes pass even Strict,** as you've accepted. The pairs phone and tablet (in either
   style), alert and info, and up and down each get "No look-alikes at 16 px".
7. **A tab from before labels wipes them.** With the page of 80fc8ff in a second tab, picking star
   there turned a held "Start" back into an unheld home in the first, with no notice or Undo.
8. **A failed save is reported just once.** With storage full, dismiss the notice and pick another
   icon. That can't be saved either, and no notice comes.
9. **Two tabs can still lose a change.** When each picked an icon in the same millisecond, one pick
   was lost, 10 times in 10. And in a tab that has missed a change, "Load a sample toolbar" and Empty
   replace the other's picks, held ones too, though Undo brings them back. That took a staged miss,
   since a frozen tab and a cached page both caught up by themselves.
