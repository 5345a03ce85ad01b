import ./fixtures { largest }

test "a total is exact, or else refused" {
  expect total([]) == 0
  expect total([0.10, 0.20, 1000]) == 1000.30
  expect total([largest - 0.01, 0.01]) == largest
  expect total([largest, 0.01]) fails Refusal.too_large
}

test "shares are rounded as their names say" {
  expect nearest_share(1, 1, 3) == 0.33
  expect nearest_share(1, 2, 3) == 0.67
  expect nearest_share(0.01, 1, 2) == 0.01
  expect share_rounded_down(1, 2, 3) == 0.66
}

test "a share of the largest amount doesn't overflow" {
  expect nearest_share(largest, 31, 31) == largest
  expect share_rounded_down(largest, 31, 31) == largest
}
