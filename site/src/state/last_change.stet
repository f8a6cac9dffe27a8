// Which part of the page was changed last in this tab, and so has the keys for Undo and Redo.

pub type Part = tray | sketch

pub var part = Part.tray

pub fn note(changed: Part) { @part = changed }
