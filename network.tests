import ./plain

fn median<size>(window: [Temperature]) -> Temperature { row_of_medians<size, 1>(window, 0)[0] }

fn check_every_pattern<size>() {
  for pattern in 0..(1 << size) {
    window = List.filled_by(size, at => Temperature((pattern >> at) & 1))
    expect median<size>(window) == plain.middle_value(window)
  }
}

// By the zero-one principle, a network of minimums and maximums that's right on all of these is
// right on every window.
test "each network finds the median of every window of zeros and ones" {
  check_every_pattern<3>()
  check_every_pattern<5>()
  check_every_pattern<7>()
  check_every_pattern<9>()
}

test "each network finds the median of any temperatures" (readings: [Temperature; 9]) {
  expect median<3>(readings[..3]) == plain.middle_value(readings[..3])
  expect median<5>(readings[..5]) == plain.middle_value(readings[..5])
  expect median<7>(readings[..7]) == plain.middle_value(readings[..7])
  expect median<9>(readings) == plain.middle_value(readings)
}
