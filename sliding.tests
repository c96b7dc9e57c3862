import random
import ./plain

// The sizes go from a single window to just past three steps of twins.
fn check_row_boundaries<size>(edit rng: random.Rng) {
  for count in 1..=3 * twins.step + 1 {
    log = List.filled_by(count + size - 1, _ => Temperature(rng.between(-32_768, 32_767)))
    var out = List.filled(count, Temperature(0))
    medians<size>(log, edit out)
    expect out == List.filled_by(count, at => plain.middle_value(log[at..at + size]))
  }
}

test "every window gets its median, however the rows fall" (seed: u32) {
  var rng = random.new(seed)
  check_row_boundaries<3>(edit rng)
  check_row_boundaries<5>(edit rng)
  check_row_boundaries<7>(edit rng)
  check_row_boundaries<9>(edit rng)
}
