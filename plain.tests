// These answers were worked out by hand, since every other test trusts the plain version.

test middle_value {
  [7]             => 7
  [9, -4, 2]      => 2
  [5, 5, 1, 5, 9] => 5
  [8, 1, 9, 2, 3] => 3
}

test "a window is centered, and slides inward at the ends" {
  log: List<Temperature> = [10, 11, 12, 13, 14, 15, 16]
  expect window_around(log, 5, each(0..=2)) == [10, 11, 12, 13, 14]
  expect window_around(log, 5, 3) == [11, 12, 13, 14, 15]
  expect window_around(log, 5, each(4..=6)) == [12, 13, 14, 15, 16]
}

test "each reading becomes the middle value of its window" {
  expect clean([4, 9, 1, 7, 3, 8, 2], 3) == [4, 4, 7, 3, 7, 3, 3]
  expect clean([4, 9, 1, 7, 3, 8, 2], 5) == [4, 4, 4, 7, 3, 3, 3]
  expect clean([4, 9, 1, 7, 3, 8, 2], 7) == [4, 4, 4, 4, 4, 4, 4]
}

test "the tolerance grows with the peak so far, and never falls again" {
  expect tolerances([-9000, 0, 2000, 6099, 12000, 3000], 50, 10) == [50, 50, 50, 60, 120, 120]
  expect tolerances([-9000, -1, 1, 32_767], 0, 1000) == [0, 0, 1, 32_767]
  expect tolerances([], 50, 10) == []
}

test "a short log gets the largest odd window that fits" {
  expect clean([], 9) == []
  expect clean([5], 9) == [5]
  expect clean([5, 900], 9) == [5, 900]
  expect clean([5, 900, 6], 9) == [6, 6, 6]
  expect clean([5, 900, 6, 7], 9) == [6, 6, 7, 7]
}
