import ./helpers { thumbnails_named }

expect find_clashes([], :strict).is_empty()
expect find_clashes(thumbnails_named("lock"), :strict).is_empty()

test "clashes are found however far apart they are, and the worst comes first" {
  clashes = find_clashes(thumbnails_named("circle-plus lock circle-x home unlock"), :normal)
  expect clashes.map(clash => (clash.first, clash.second)) == [(1, 4), (0, 2)]
}

test "each pair is listed once with its own percent, from the limit itself upward" {
  // All three share 256 of ink, and the middle one differs from its neighbors by a plain 64.
  plain = Thumbnail { ..thumbnails_named("lock")[0], glance: [128, 128, 0] }
  thumbnails = [plain, Thumbnail { ..plain, glance: [128, 128, 64] }, plain]
  expect find_clashes(thumbnails, :normal).map(clash => (clash.first, clash.second, clash.percent))
    == [(0, 2, 100), (0, 1, 80), (1, 2, 80)]
  expect find_clashes(thumbnails, :lenient) == [Clash { first: 0, second: 2, percent: 100 }]
}

test "an icon's rival is a pick that looks like it, and never itself" {
  thumbnails = thumbnails_named("home lock")
  expect rival_of(thumbnails_named("unlock")[0], thumbnails, :normal) == "lock"
  expect rival_of(thumbnails[1], thumbnails, :normal) is none
}
