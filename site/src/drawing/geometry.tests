import ./notation { figure }

test "a clockwise arc from left to right passes over the top" {
  expect figure("2,12 ~180 22,12")[0].point_at(0.5).touches(Point { x: 12.0, y: 2.0 })
}

test "a flattened circle stays on the circle, and is nearly as long" {
  lines = flattened(figure("circle 12,12 10"))
  expect lines.all(line => line.to.distance_to(grid_center).is_near(10.0, 0.001))
  expect 62.5 < lines.sum(line => line.chord()) < 62.84
}

test "a spot shrinks a figure about the grid's center" {
  spot = Spot { center: Point { x: 18.0, y: 6.0 }, scale: 0.5 }
  expect path_data(spot.place(figure("4,12 20,16"))) == "M14 6L22 8"
}

test "clearing splits what crosses the gap, drops what's in it and keeps the rest" {
  strokes = figure("2,12 22,12; 11,11 13,13; 2,2 22,2")
  expect path_data(cleared_around(strokes, grid_center, 3.99)) == "M2 12L8 12M16 12L22 12M2 2L22 2"
}
