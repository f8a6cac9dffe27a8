import ../drawing/notation { figure }

fn column(ink: [u8], size: ToolbarSize, x: Int) -> List<u8> {
  List.filled_by(size.pixels, row => ink[row * size.pixels + x])
}

test "a line fills the pixels that it lies on, and half fills those that it lies between" {
  ink = rendered(Drawing { strokes: figure("2,3 22,3; 2,12 22,12") }, :tiny)
  expect column(ink, :tiny, 5) == [0, 255, 0, 0, 0, 128, 128, 0, 0, 0, 0, 0]
}

test "a cut is erased from the fill, but not from the outline" {
  body = figure("3,3 21,3 21,21 3,21 z")
  ink = rendered(Drawing { strokes: body, fill: body, cuts: figure("3,9 21,9") }, :tiny)
  expect column(ink, :tiny, 5) == [0, 255, 255, 255, 0, 255, 255, 255, 255, 255, 255, 0]
  expect column(ink, :tiny, 1)[4] == 255
}

test "a ring has the same share of ink at every size" {
  size = each(ToolbarSize.tiny, :small, :medium, :large)
  ink = rendered(Drawing { strokes: figure("circle 12,12 10") }, size)

  // Its area is 2π × 10 × 2, of 24 × 24.
  expect (F64(ink.sum(pixel => Int(pixel))) / 255.0 / F64(ink.size)).is_near(0.218, 0.01)
}

test "a blur spreads a dot over nine pixels" {
  glance = blurred(rendered(Drawing { strokes: figure("5,5") }, :tiny), :tiny)
  expect column(glance, :tiny, 1)[..5] == [0, 15, 31, 15, 0]
  expect column(glance, :tiny, 2)[..5] == [0, 31, 63, 31, 0]
}
