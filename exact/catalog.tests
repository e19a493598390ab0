import random
import ../core/plain

// Also checks that the design is perfect.
fn method_for(item_count: Int, panel_size: Int, panel_count: Int) -> Method? {
  shape = Shape(item_count, panel_size, panel_count)
  var rng = random.new(0)
  (method, layout) = try build(shape, edit rng)
  expect plain.is_perfect(shape, layout)
  method
}

test "round robins and other full sets of panels are exact" {
  expect method_for(12, 2, each(66, 198)) == :all_combinations
  expect method_for(8, 4, 70) == :all_combinations
  expect method_for(5, 5, 3) == :all_combinations
}

test "a shape that breaks the counting conditions gets no design" {
  expect method_for(12, 2, each(65, 72)) is none
}
