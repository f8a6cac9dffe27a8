// It goes up from a whole number plus 0.4956, as README.md says, on both sides of zero.
test nearest_pixel {
  43.0     => 43
  43.4955  => 43
  43.4957  => 44
  43.4999  => 44
  43.5001  => 44
  -43.4999 => -43
  -43.5001 => -43
  -43.5043 => -43
  -43.5045 => -44
}
