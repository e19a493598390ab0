test "every panel is listed once" {
  expect build(4, 2) == [[0, 1], [0, 2], [0, 3], [1, 2], [1, 3], [2, 3]]
  expect build(3, 3) == [[0, 1, 2]]
  expect build(10, 5).size == 252 and Set.of(build(10, 5)).size == 252
}

test "it fits only whole copies" {
  expect fits(Shape(8, 4, each(70, 140))) and fits(Shape(9, 8, 9)) and fits(Shape(9, 9, 5))
  expect not fits(Shape(8, 4, each(14, 69, 105)))
  expect not fits(Shape(1 << 32, 1 << 16, 1 << 16))
}
