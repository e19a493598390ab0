import random
import ../search/greedy
import ../test/support/model { Small }

test "the sum is of the squared pair counts, and least when they're level" (
  small: Small,
  seed: Int,
) {
  shape = small.shape()
  var rng = random.new(seed)
  layout = greedy.build(shape, edit rng)
  total = squared_counts(shape, layout)
  expect total == model.squared_counts(shape, layout) and total >= least_squared_counts(shape)
  expect (total == least_squared_counts(shape)) == model.is_level(shape, layout)
}

test "the least sum is exact for the largest shapes" {
  expect least_squared_counts(Shape(2, 2, 1 << 31)) == 1 << 62
  expect least_squared_counts(Shape(1 << 32, 1 << 32, 1)) == (i128(1) << 63) - (1 << 31)
  expect least_squared_counts(Shape(1 << 16, 1 << 16, 1 << 16)) == i128((1 << 16) - 1) << 47
}
