import random
import ./plain

// The sizes go from a single window to just past three steps of twins.
fn check_row_boundaries<size>(edit rng: random.Rng) {
  for count in 1..=3 * twins.step + 1 {
    log = List.filled_by(count + size - 1, _ => Temperature(rng.between(-32_768, 32_767)))
    var out = List.filled(count, Temperature(0))
    write_medians<size>(log, edit out)
    expect out == List.filled_by(count, at => plain.middle_value(log[at..at + size]))
  }
}

test "every window gets its median, however the rows fall" (seed: u32) {
  var rng = random.new(seed)
  check_row_boundaries<3>(edit rng)
  check_row_boundaries<5>(edit rng)
  check_row_boundaries<7>(edit rng)
  check_row_boundaries<9>(edit rng)
}

// Every window of zeros and ones comes up as the earlier twin and as the later, in each half.
fn check_twins_on_every_pattern<size>() {
  patterns = List.filled_by(size << size, at => Temperature(((at / size) >> (at % size)) & 1))
  twice = patterns + [Temperature(0)] + patterns
  log = twice + List.filled(2 * twins.step, Temperature(1)) + twice
  var out = List.filled(log.size - size + 1, Temperature(0))
  write_medians<size>(log, edit out)
  expect out == List.filled_by(out.size, at => plain.middle_value(log[at..at + size]))
}

test "twins find the median of every window of zeros and ones" {
  check_twins_on_every_pattern<3>()
  check_twins_on_every_pattern<5>()
  check_twins_on_every_pattern<7>()
  check_twins_on_every_pattern<9>()
}

test "appending medians keeps what the list had" (seed: u32) {
  var rng = random.new(seed)
  log = List.filled_by(2 * block + 8, _ => Temperature(rng.between(-32_768, 32_767)))
  var out: List<Temperature> = [-77]
  append_medians<9>(log, 2 * block, edit out)
  expect out[0] == -77
  expect out[1..] == List.filled_by(2 * block, at => plain.middle_value(log[at..at + 9]))
}
