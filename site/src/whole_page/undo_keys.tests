// The keys for Undo and Redo act on the sketch or the tray, whichever was changed last.
import random
import test_tabs { open_tab }
import ../helpers { draw, ink, labels, open_showing, open_with, pad, picked, rename, tick, zigzag }

with test_tabs

test "the keys for Undo and Redo do what the list of shortcuts says" {
  tab = open_with("sun moon")
  tab.click("Keyboard shortcuts")
  expect tab.is_visible("Undo in the sketch or the tray, whichever you changed last")
    and tab.is_visible("Redo in the same one")
  tab.press("ctrl+z")
  expect picked(tab) == "sun"
  tab.press("ctrl+shift+z")
  expect picked(tab) == "sun moon"
}

test "the keys undo and redo strokes until the tray is changed, and then leave the strokes" {
  set_time_limit(120s)
  tab = open_tab("/")
  rename(tab, "folder", "Open")
  renamed = labels(tab)
  draw(tab, tick)
  draw(tab, zigzag)
  for _ in 0..3 { tab.press("ctrl+z") }

  expect ink(tab) == "" and labels(tab) == renamed and renamed[2] == "Open"
  tab.press("ctrl+shift+z")
  expect ink(tab) == "M10 50h0L36 80L95 18"
  tab.click("Pick bell")
  tab.press("ctrl+z")
  expect ink(tab) == "M10 50h0L36 80L95 18" and labels(tab) == renamed
}

test "Ctrl+Z takes back a finger's stroke, even if the search had the focus" {
  set_time_limit(120s)
  tab = open_tab("/")
  tab.type("Search", "home")
  tab.finger_down(pad, 20.0, 20.0)
  tab.finger_move(pad, 20.0, 120.0)
  tab.finger_up()
  expect ink(tab) != ""
  tab.press("ctrl+z")
  expect ink(tab) == "" and tab.value("Search") == "home"
}

// What the pad or the tray should show now, and after each Undo or Redo.
data Versions { now: Text, earlier: List<Text> = [], later: List<Text> = [] }

fn Versions.change_to(edit self, shown: Text) {
  if shown == @now { return }
  @earlier.push(@now)
  @now = shown
  @later = []
}

fn Versions.undo(edit self) {
  restored = @earlier.pop() else return
  @later.push(@now)
  @now = restored
}

fn Versions.redo(edit self) {
  restored = @later.pop() else return
  @earlier.push(@now)
  @now = restored
}

test "in any run of changes, the keys act on whichever of the pad and the tray changed last" {
  set_time_limit(300s)
  tab = open_showing("home")
  other = open_showing("bell")
  var on_pad = Versions { now: "" }, in_tray = Versions { now: picked(tab) }
  var is_pad_last = false, dice = random.new(1)
  pad_steps: List<Text> = ["draw", "Sketch a house", "Clear sketch", "Undo on the pad"]
  tray_steps: List<Text> = ["Pick home", "Undo", "Redo"]
  steps = pad_steps + tray_steps + ["20 px", "All outline", "another tab"]
  for _ in 0..160 {
    step = steps[dice.below(steps.size)]
    if step == "draw" {
      draw(tab, tick)
    } else if step == "another tab" {
      other.click("Pick bell")
    } else if tab.is_enabled(step) {
      tab.click(step)
    } else {
      continue
    }

    match step {
      "draw" | "Sketch a house" | "Clear sketch" => on_pad.change_to(ink(tab) else "")
      "Undo on the pad" => on_pad.undo()
      "Pick home" => in_tray.change_to(picked(tab))
      "Undo" => in_tray.undo()
      "Redo" => in_tray.redo()
      "another tab" => in_tray = Versions { now: picked(tab) }
      else => {}
    }

    if pad_steps.has(step) or tray_steps.has(step) { is_pad_last = pad_steps.has(step) }
    for _ in 0..dice.below(3) {
      edit last = if is_pad_last { on_pad } else { in_tray }
      is_undo = dice.below(3) > 0
      tab.press(if is_undo { "ctrl+z" } else { "ctrl+shift+z" })
      if is_undo { last.undo() } else { last.redo() }
    }

    expect (step, ink(tab) else "", picked(tab)) == (step, on_pad.now, in_tray.now)
  }
}
