import ./geometry { path_data }

expect figure("").is_empty()
expect path_data(figure("4,12 20,12.5; 7,7")) == "M4 12L20 12.5M7 7L7 7"
expect path_data(figure("12,3 21,20 3,20 z")) == "M12 3L21 20L3 20L12 3Z"
expect path_data(figure("4,4 ~-90 10,10")) == "M4 4A6 6 0 0 0 10 10"
expect path_data(figure("4,4 ~270 10,10")) == "M4 4A6 6 0 1 1 10 10"
expect path_data(figure("0,10 ~185 10,10")) == "M0 10A5.004 5.004 0 1 1 10 10"
expect path_data(figure("circle 12,12 9")) == "M3 12A9 9 0 0 1 21 12A9 9 0 0 1 3 12Z"

test "an open stroke is rounded at its corners, and not between its ends" {
  expect path_data(figure("soft 4,4 4,20 20,20")) == "M4 4L4 18A2 2 0 0 0 6 20L20 20"
}

test "a box is rounded at all four corners" {
  expect path_data(figure("box 3,5 21,19"))
    == "M5 5L19 5A2 2 0 0 1 21 7L21 17A2 2 0 0 1 19 19L5 19A2 2 0 0 1 3 17L3 7A2 2 0 0 1 5 5Z"
}
