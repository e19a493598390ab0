test "each counting condition is reported" {
  expect find_obstacle(7, 3, 8) == :uneven_appearances
  expect find_obstacle(8, 3, 8) == :uneven_meetings
  expect find_obstacle(16, 6, 8) == :too_few_panels
}

test "the numbers of known designs meet the conditions" {
  (items, size, count) = each((7, 3, 7), (6, 3, 10), (9, 3, 12), (16, 6, 16), (5, 5, 1), (2, 2, 3))
  expect find_obstacle(items, size, count) is none
}

test "numbers that make no design are refused" {
  expect find_obstacle(5, each(1, 0, -1, Int.min_value()), 5) fails :panel_too_small
  expect find_obstacle(each(2, 0, -1), 3, 5) fails :too_few_items
  expect find_obstacle(5, 3, each(0, -1)) fails :no_panels
}

test "the largest numbers are accepted, and larger ones are refused" {
  expect find_obstacle(1 << 32, 1 << 32, 1) is none
  expect find_obstacle(2, 2, 1 << 31) is none
  expect find_obstacle(2, 2, each((1 << 31) + 1, Int.max_value())) fails :too_large
  expect find_obstacle((1 << 32) + 1, 2, 1) fails :too_large
}

test "no numbers make the conditions panic" (items: Int, size: Int, count: Int) {
  _ = find_obstacle(items, size, count) catch _ { return }
}
