import ./helpers { thumbnails_named }

test "a swap would help only if a pick that clashes has an alternative" {
  tray = thumbnails_named("home lock unlock")
  expect advice_for(thumbnails_named("unlock-solid"), tray, [false; 3], :normal) == :choose_by_hand
  expect advice_for(thumbnails_named("home-solid"), tray, [each(false, true); 3], :normal)
    == :no_swap
}

test "a release is advised only if no unheld pick that clashes has an alternative" {
  tray = thumbnails_named("lock unlock")
  choices = thumbnails_named("lock-solid unlock-solid")
  expect advice_for(choices, tray, [true, false], :normal) == :choose_by_hand
  expect advice_for(choices[..1], tray, [true, false], :normal) == :release
  expect advice_for(choices, tray, [true, true], :normal) == :release
}
