test "both ways to the higher of two rows agree" (a: [Temperature; 4], b: [Temperature; 4]) {
  expect higher_beside_lower(a, b) == higher(a, b)
}

test "lanes move as they should" {
  first: [Temperature; 4] = [1, 2, 3, 4]
  second: [Temperature; 4] = [5, 6, 7, 8]
  expect blend(first, second) == [1, 6, 3, 8]
  expect swap_neighbors(first) == [2, 1, 4, 3]
  expect step_back(first, second, 0) == second
  expect step_back(first, second, 1) == [4, 5, 6, 7]
  expect step_back(first, second, 4) == first
}
