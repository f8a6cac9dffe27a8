import ./helpers { thumbnails_named }

expect likeness([0, 0], [0, 0]) == 100
expect likeness([255, 0], [0, 255]) == 0

// They share 192 of ink, and differ by a plain 64.
expect likeness([192, 64], [192, 0]) == 75

fn pair_clashes(names: Str, size: ToolbarSize = :small, strictness: Strictness = :normal) -> Bool {
  pair = thumbnails_named(names, size)
  do_clash(pair[0], pair[1], strictness)
}

test "icons that differ by one small detail clash" {
  expect pair_clashes(
    each(
      "file-plus file-minus",
      "lock unlock",
      "smile frown",
      "circle-info circle-alert",
      "cloud-up cloud-down",
      "circle-plus-solid circle-x-solid",
    )
  )
}

test "icons with different silhouettes don't" {
  expect not pair_clashes(
    each(
      "plus minus",
      "up down",
      "home lock",
      "gear sun",
      "file file-solid",
      "file-solid trash-solid",
      "dots minus",
    )
  )
}

test "a pair can blur together in a small toolbar, and be clear in a large one" {
  expect pair_clashes("circle-plus circle-x", size: :small)
  expect not pair_clashes("circle-plus circle-x", size: :large)
}

test "a stricter check flags a looser likeness" {
  expect pair_clashes("mail card", strictness: :strict) and not pair_clashes("mail card")
}

test "the bare dots are four units wide with no hole, and those in a frame are still two" {
  middle_rows = thumbnails_named("dots square-dots", :large)
    .map(dots => dots.ink[12 * 24..13 * 24].map(ink => if ink > 160 { "#" } else { "." }).join(""))
  expect middle_rows == ["..####....####....####..", "..##...#...##...#...##.."]
}
