import ../core/counting
import ../core/shape { Shape }
import ../test/support/model

test "every number of items gets a perfect system" {
  items = each(3..=50)
  layout = build(items)
  expect model.is_perfect(Shape(items, 3, layout.size), layout)
}

test "the counting conditions allow just the multiples of its size" {
  items = each(3..=26)
  size = build(items).size
  for count in 1..=2 * size {
    expect (counting.find_obstacle(Shape(items, 3, count)) is none) == (count % size == 0)
  }
}
