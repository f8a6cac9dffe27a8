import test_tabs { BrowserTab, css, open_tab }
import ../helpers { draw, ink, pad, tick, zigzag }

with test_tabs

// Each stroke starts at another fraction of a pixel, and the last is only a tap.
fn draw_scribble(tab: BrowserTab, across: F64, down: F64) {
  draw(tab, zigzag, across: across, down: down)
  draw(tab, [(14.25, 6.375), (6.75, 19.5), (27.0, 21.125)], across: across, down: down)
  draw(tab, [(7.625, 12.75), (24.5, 7.25)], across: across, down: down)
  draw(tab, [(4.875, 4.125)], across: across, down: down)
}

test "a sketch brings its icon to the front, until it's cleared" {
  tab = open_tab("/")
  draw(tab, tick)
  expect ink(tab) == "M10 50h0L36 80L95 18"
  expect tab.texts(css(".tile"))[0] == "check"
  expect tab.texts(css(".found")) == ["398 icons, closest to your sketch first"]
  tab.click("Clear sketch")
  expect tab.texts(css(".tile"))[0] == "file" and ink(tab) == ""
}

test "the whole ranking is the same far away, between pixels, and over the pad's edge" {
  set_time_limit(120s)
  tab = open_tab("/")
  draw(tab, zigzag)
  ranking = tab.texts(css(".tile"))
  for (across, down) in [(150.0, 90.0), (40.375, 60.375), (212.0, 210.0)] {
    tab.click("Clear sketch")
    draw(tab, zigzag, across: across, down: down)
    expect tab.texts(css(".tile")) == ranking
  }
}

test "several strokes rank every icon once, and in the same order wherever they're drawn" {
  set_time_limit(180s)
  tab = open_tab("/")
  unranked = tab.texts(css(".tile"))
  draw_scribble(tab, 0.0, 0.0)
  ranking = tab.texts(css(".tile"))
  expect ranking != unranked and ranking.sorted() == unranked.sorted()
  for (across, down) in [(150.0, 90.0), (40.375, 60.375), (90.75, 20.5), (212.0, 210.0)] {
    tab.click("Clear sketch")
    draw_scribble(tab, across, down)
    expect tab.texts(css(".tile")) == ranking
  }
}

test "a sketch in half pixels ranks the same a tenth of a pixel away" {
  set_time_limit(120s)
  halves = [(10.0, 10.0), (22.5, 12.5), (12.5, 24.5), (45.5, 47.5), (18.5, 15.5)]
  tab = open_tab("/")
  draw(tab, halves)
  ranking = tab.texts(css(".tile"))
  tab.click("Clear sketch")
  draw(tab, halves, across: 0.1, down: 0.1)
  expect tab.texts(css(".tile")) == ranking
}

test "a box whose height is all but a half pixel ranks the same wherever it's drawn" {
  set_time_limit(120s)
  box = [(0.0, 0.0), (40.0, 0.0), (40.0, 43.4955), (0.0, 43.4955), (0.0, 0.0)]
  tab = open_tab("/")
  var rankings = Set<List<Text>>()
  for (across, down) in [(30.0, 30.0), (130.0, 130.1), (130.3, 130.3)] {
    draw(tab, box, across: across, down: down)
    rankings.add(tab.texts(css(".tile")))
    tab.click("Clear sketch")
  }

  expect rankings.size == 1
  for ranking in rankings { expect ranking.size == 398 and ranking[0] != "file" }
}

// A pointer moves by the screen's own pixels, and a zoomed or dense screen has `density` of those
// to each of the page's. The coil's dots land on many fractions of a pixel.
test "on any screen, the same motion ranks the icons the same wherever it's made" {
  set_time_limit(300s)
  tab = open_tab("/")
  tab.click("Base shape")
  for density in [0.8, 1.1, 1.2, 1.6, 2.625, 3.0] {
    coil = List.filled_by(12, step => (F64(step * 7 % 40) / density, F64(step * 5) / density))
    var rankings = Set<List<Text>>()
    for (across, down) in [(18.0, 20.0), (41.0, 13.0), (77.0, 94.0), (133.0, 122.0)] {
      draw(tab, coil, across: across / density, down: down / density)
      rankings.add(tab.texts(css(".tile")))
      tab.click("Clear sketch")
    }

    expect (density, rankings.size) == (density, 1)
  }
}

test "a sketch ranks only what the word and the facets leave" {
  tab = open_tab("/")
  tab.click("Sketch a cloud")
  tab.click("Outline")
  tab.click("Mark inside")
  tab.type("Search", "download")
  expect tab.texts(css(".tile")) == ["cloud-down", "circle-down", "square-down"]
}

test "each ready-made sketch finds its icon" {
  tab = open_tab("/")
  for (doodle, name) in [("house", "home"), ("lens", "magnifier"), ("cloud", "cloud")] {
    tab.click("Sketch a {doodle}")
    expect tab.texts(css(".tile"))[0] == name
  }
}

test "undo takes back one stroke at a time" {
  tab = open_tab("/")
  draw(tab, [(20.0, 100.0), (180.0, 102.0)])
  draw(tab, [(100.0, 20.0), (98.0, 180.0)])
  expect tab.texts(css(".tile"))[0] == "plus"
  tab.click("Undo on the pad")
  expect tab.texts(css(".tile"))[0] == "minus"
  tab.click("Undo on the pad")
  expect tab.is_disabled("Undo on the pad")
}

test "a drawing that a ready-made sketch replaced can be had back" {
  tab = open_tab("/")
  draw(tab, tick)
  tab.click("Sketch a house")
  tab.click("Undo on the pad")
  expect ink(tab) == "M10 50h0L36 80L95 18"
}

test "undo retraces any run of changes to the pad" {
  set_time_limit(180s)
  tab = open_tab("/")
  tab.type("Search", "home")
  var earlier = List<Text?>()

  // Each kind of change follows each kind that it can.
  for change in "draw draw house lens draw clear cloud clear draw".words() {
    earlier.push(ink(tab))
    match change {
      "draw" => draw(tab, tick, across: F64(earlier.size))
      "clear" => tab.click("Clear sketch")
      else => tab.click("Sketch a {change}")
    }
  }

  for sketch in earlier.reversed() {
    tab.click("Undo on the pad")
    expect ink(tab) == sketch
  }
}

test "a tap ranks nothing, and hovering or a right click draws nothing" {
  tab = open_tab("/")
  draw(tab, [(50.0, 50.0)])
  tab.point_at(pad, 90.0, 90.0)
  tab.right_click(pad)
  expect ink(tab) == "M50 50h0" and tab.texts(css(".found")) == ["398 icons"]
}

test "a second finger is ignored, and an interrupted stroke is dropped" {
  tab = open_tab("/")
  tab.finger_down(pad, 20.0, 20.0)
  tab.finger_down(pad, 150.0, 150.0, finger: 2)
  tab.finger_move(pad, 150.0, 40.0, finger: 2)
  tab.finger_up(finger: 2)
  expect ink(tab) == "M20 20h0"
  tab.finger_move(pad, 20.0, 120.0)
  tab.cancel_touch()
  expect ink(tab) == ""
  draw(tab, tick)
  expect tab.texts(css(".tile"))[0] == "check"
}
