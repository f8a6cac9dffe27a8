import ./helpers { shown_picks_named, thumbnails_named }

fn advised(choices: Str, tray: Str, held: Str = "") -> Advice {
  advice_for(thumbnails_named(choices), shown_picks_named(tray, held: held), :normal)
}

test "a swap would help only if a pick that clashes has an alternative" {
  tray = "home lock unlock"
  expect advised("unlock-solid", tray) == :choose_by_hand
  expect advised("home-solid", tray, held: each("", tray)) == :no_swap
}

test "a release is advised only if no unheld pick that clashes has an alternative" {
  tray = "lock unlock"
  expect advised("lock-solid unlock-solid", tray, held: "lock") == :choose_by_hand
  expect advised("lock-solid", tray, held: "lock") == :release
  expect advised("lock-solid unlock-solid", tray, held: tray) == :release
}
