import ./helpers { thumbnails_named }

expect find_clashes([], :strict).is_empty()
expect find_clashes(thumbnails_named("lock"), :strict).is_empty()

test "clashes are found however far apart they are, and the worst comes first" {
  clashes = find_clashes(thumbnails_named("circle-plus lock circle-x home unlock"), :normal)
  expect clashes.map(clash => (clash.first, clash.second)) == [(1, 4), (0, 2)]
}

test "an icon's rival is a pick that looks like it, and never itself" {
  picks = thumbnails_named("home lock")
  expect rival_of(thumbnails_named("unlock")[0], picks, :normal) == "lock"
  expect rival_of(picks[1], picks, :normal) is none
}
