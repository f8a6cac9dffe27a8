# Reviews

## 2027-01-08, of c885b31

**No bug was found.**

### What was tried

All of it was on the built page, in Chromium. The phone was emulated, and no screen reader was used.

- The ticket's six cases, and where a message falls at six widths from 992 to 1920 pixels.
- Some 1,300 random steps in two tabs, against a model written for the review: picking, removing,
  renaming, Hold, Replace, offers, Fix all, both styles, Undo, Redo, reloads and both exports. The
  trays, the switch's messages, and the exports' ids, order and paths all agreed with it.
- One sketch at six places, two of them over the pad's edge. The whole ranking was the same.
- Every pair of icons at 16 px, scored again from Chromium's painting of the export. The 914 flagged
  pairs were within 6 points of that, and no unflagged pair was over 83%.
- Double clicks, dragging, the keys, and switching style during a rename, a move or a Replace.
- Some thirty odd labels, with markup, emoji, control characters and unusual spaces. Each outlasted
  a reload. A space with no width (U+200B) isn't dropped from the ends, which doesn't affect the id.
- Full storage, a saved tray cut short, a frozen tab, Back to a cached page, and a phone by touch.
- Trays of 244 and all 398 icons. The slowest press took 1.2 seconds.

### For the owner to decide

None of these is a bug, but each was seen and could hurt a user. The likeliest come first.

1. **A double click on a picked icon in the gallery changes its id.** Pick file, rename it "New",
   hold it, and double-click its tile. The tile is ticked as before, but the pick was removed and
   added again: it's last, unheld, and labeled file, so icon-new becomes icon-file. Nothing says so,
   and two Undos bring it back. Should the gallery remove a held or renamed pick at a click?
2. **Empty asks nothing, and Undo is the only way back.** Empty a tray with labels, and then reload,
   or change the tray in another tab. The labels and holds are gone for good. You accepted that Undo
   doesn't outlast a reload, but that was before the tray held ids that code depends on.
3. **The switch's message doesn't say why a pick stayed.** With home-solid, home and a held bell,
   All solid says "No icon changed. 2 are still outline: home and bell." Both have twins, and the
   ticket says "every" pick. Is it right that they stay, and should the message give the reason?
4. **A message outlasts the tray that it counted.** Press All solid and then Undo, and "8 icons
   changed." stays for the rest of its five seconds. Quick presses show several counts at once.
5. **An id drops letters outside A–Z.** "Größe" gives icon-gr-e, and "Добавить 2" gives icon-2. The
   form shows the id first, and you asked for this rule.
6. **Some near shapes pass even Strict,** as you've accepted. The pairs phone and tablet (in either
   style), alert and info, and up and down each get "No look-alikes at 16 px".
7. **A tab from before labels wipes them.** With the page of 80fc8ff in a second tab, picking star
   there turned a held "Start" back into an unheld home in the first, with no notice or Undo.
8. **A failed save is reported just once.** With storage full, dismiss the notice and pick another
   icon. That can't be saved either, and no notice comes.
9. **Two tabs can still lose a change.** When each picked an icon in the same millisecond, one pick
   was lost, 10 times in 10. And in a tab that has missed a change, "Load a sample toolbar" and Empty
   replace the other's picks, held ones too, though Undo brings them back. That took a staged miss,
   since a frozen tab and a cached page both caught up by themselves.

## 2027-01-08, of 42f4428

**One small bug was found.** This review looked where the one above didn't.

### Bug: a pen's sketch can rank icons differently in two places

**Input.** Open the page at 1280 by 800, with no search or facets. With a pen, draw a box in one
stroke through (0, 0), (40, 0), (40, 43.4955), (0, 43.4955) and (0, 0), measured in pixels from the
window's point (50, 150). Clear the pad, and draw the same from (150, 250.1). The pen was emulated,
by `Input.dispatchMouseEvent` with `pointerType: "pen"`.

**The right answer** is one ranking. SPEC.md says "A sketch ranks icons the same wherever on the pad
it was drawn", and README.md says that this holds for the positions that a browser reports.

**What it did.** The first ranking begins square, square-dots, square-solid. The second begins
tablet, tablet-solid, square. In all, 271 of the 398 icons are in another place. It's the same after
a reload, and whichever is drawn first.

**How much it matters.** That box was sought out, but random strokes do it too: 1 of 40 wobbly
loops, each drawn in three places. So did wobbly houses, boxes and folders on a tablet's grid, of
44,704 units to 1,920 pixels. Of 1,662 such sketches, each in two places, the 45 likeliest were
drawn on the page. The ranking changed for 23, its first ten for 7, and its first icon for 3, as
from home to cloud. It was never seen when the sketch was moved by whole pixels. No hand repeats a
sketch this closely, so a designer is unlikely to notice.

### What else was tried

All of it was on the built page, in Chromium, apart from the comparison of sizes, which called the
rules. Pens and phones were emulated. No screen reader or drawing program was used.

- A search for each of the 398 names and 245 keywords, 167 suggestions, and some fifty odd or very
  long searches. All 256 sets of facets, with their counts, both with a search and without.
- Ten rough shapes, drawn forward and backward. Two fingers, two buttons, a canceled stroke, a
  dialog that opens during a stroke, and a scribble of 3,200 points.
- 341 offers and 33 presses of Fix all, over all four sizes and three strictnesses. Each kept its
  rules. At Normal, no pair that passes at one size is flagged at a larger one.
- Copy, Download and selecting the text by hand, with up to 398 icons. The sprite in a page of its
  own, both inline and as a linked file.
- Storage that's blocked, bad saved settings, plain HTTP, 130 Undos, a key that's held down, and an
  input method in a label.
- Every outline icon and most solid ones by eye, dark mode, forced colors, a phone on its side, and
  a window of 320 by 256.

### For the owner to decide

None of these is a bug, but each was seen and could hurt a user. The likeliest come first. The nine
points above are still open.

1. **Ctrl+Z after a stroke undoes the tray, and not the stroke.** Rename folder to "Open", draw on
   the pad, and press Ctrl+Z. The stroke stays, and the label goes back to folder, and so does the
   id. The list of shortcuts does say "Undo in the tray", but the designer is looking at the pad.
2. **A label that's typed but not accepted isn't exported.** Choose Rename on folder, type "Open",
   and click Export SVG. The tray's form still shows Open and icon-open, but the export has
   icon-folder, with no warning.
3. **Hiding the sprite wipes out its solid icons' details.** Paste it inside `<div hidden>`, as is
   often done with sprites. Outlines still draw, but file-plus-solid and file-minus-solid become the
   same blank page, and clock-solid a disc. A comment in the code knows this, but neither the advice
   nor README.md says it. The advice's `<svg>` also has no size, so its icon is 150 pixels tall.
4. **One word that no icon has empties a search.** "trash can", "zoom in", "save as" and "home icon"
   find nothing, and nor do "checkmark" and "full screen". "solid home" finds home-solid, but
   "home outline" finds nothing.
5. **A stray touch spoils a sketch.** Draw a circle 60 pixels wide in one corner, and tap the far
   one. Circle falls from first to 211th, until the pad's Undo. And while a palm that landed first
   rests on the pad, a pen or a finger draws nothing.
6. **Fix all says "Try a larger size" at 24 px,** which is the largest. That was with smile, frown,
   heart and star, each in both styles.
