expect for_spiral(1000, 200) == 600
expect for_patch(1000, 200) == 400
expect for_spiral(100, 200) == 0

test "the closest spacing that can be paid for is chosen, or else the widest" {
  expect closest_affordable([90, 60, 30], 500) == 0
  expect closest_affordable([90, 60, 30], 60) == 1
  expect closest_affordable([90, 60, 30], 59) == 2
  expect closest_affordable([90, 60, 30], 0) == 2
}
