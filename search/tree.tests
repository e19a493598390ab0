import ../test/support/model

test "the second seats all link panels to the first one's group" {
  expect build(Shape(13, 3, 5)) == [[0, 1, 2], [3, 4, 0], [5, 6, 1], [7, 8, 9], [10, 11, 12]]
}

test "it fits just when items share seats and can't all be connected" {
  shape = Shape(20, each(2..=5), each(1..=21))
  expect fits(shape) == (shape.seat_count() > 20 and model.fewest_groups(shape) > 1)
}
