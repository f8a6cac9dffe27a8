// Rounds a pen's coordinates to whole pixels.
//
// Many screens put dots just half a pixel apart, and the browser's figures are slightly off. Plain
// rounding would send such a half up in one place on the pad, and down in another. So this rounds
// up from a little under a half, where that error can't tip it.

// A coordinate is first counted in subpixels, which are whole numbers, so that the rest of the
// rounding is exact and can be proved. The browser's error is far less than one of them.
const subpixels_per_pixel = 1024

// Rounding goes up from this many subpixels short of a half.
const margin_below_half = 4

// The coordinate can be measured from anywhere. A ranking measures from the sketch's first dot, and
// the pad's ink from its corner.
pub fn nearest_pixel(coordinate: F64) -> Int { round_with_margin(count_subpixels(coordinate)) }

fn count_subpixels(pixels: F64) -> Int {
  (pixels * F64(subpixels_per_pixel)).round().to_int_clamped(i32.min_value(), i32.max_value())
}

// Returns whole pixels.
fn round_with_margin(subpixels: Int) -> Int {
  // Anything within two subpixels of so many half pixels rounds just as those would.
  claim every halves: Int {
    if -2 <= subpixels - halves * 512 <= 2 { result == (halves + 1).floor_div(2) }
  }

  (subpixels + subpixels_per_pixel / 2 + margin_below_half).floor_div(subpixels_per_pixel)
}
