// Which numbers are accepted as settings.
import kilnfilter { Share, Tolerance, Window }

test "only 3, 5, 7 and 9 are windows" {
  for size in -3..=20 {
    expect (Window.of(size) is not none) == [3, 5, 7, 9].has(size)
  }
}

test "a tolerance is from 0 to 65,535" {
  expect Tolerance.of(0) == 0 and Tolerance.of(65_535) == 65_535
  expect Tolerance.of(each(-1, 65_536)) is none
}

test "a share is from 0 to 1,000" {
  expect Share.of(0) == 0 and Share.of(1000) == 1000
  expect Share.of(each(-1, 1001)) is none
}
