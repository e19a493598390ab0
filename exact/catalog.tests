import random
import ../test/support/model

// Also checks that the design is perfect.
fn method_for(item_count: Int, panel_size: Int, panel_count: Int) -> Method? {
  shape = Shape(item_count, panel_size, panel_count)
  var rng = random.new(0)
  (method, layout) = try build(shape, edit rng)
  expect model.is_perfect(shape, layout)
  method
}

test "round robins and other full sets of panels are exact" {
  expect method_for(12, 2, each(66, 198)) == :all_combinations
  expect method_for(8, 4, 70) == :all_combinations
  expect method_for(5, 5, 3) == :all_combinations
}

test "a shape that breaks the counting conditions gets no design" {
  expect method_for(12, 2, each(65, 72)) is none
}

test "panels of three are exact whenever the conditions are met" {
  (items, count) = each((7, 7), (7, 21), (6, 10), (13, 26), (15, 70), (11, 55), (14, 182))
  expect method_for(items, 3, count) == :triple_system
}

test "copies of a design aren't the same panels again" {
  var rng = random.new(0)
  (_, layout) = build(Shape(31, 3, 310), edit rng) else panic("no design")
  expect Set.of(layout.map(panel => panel.sorted())).size > 290
}

test "planes are used when their order is a power of a prime" {
  expect method_for(16, 4, each(20, 60)) == :affine_plane
  expect method_for(21, 5, each(21, 42)) == :projective_plane
  expect method_for(36, 6, 42) is none and method_for(111, 11, 111) is none
}

test "a design's complement is exact too" {
  expect method_for(7, 4, each(7, 14)) == :complement(:triple_system)
  expect method_for(16, 12, 20) == :complement(:affine_plane)
  expect method_for(13, 9, 13) == :complement(:projective_plane)
  expect method_for(11, 6, 11) is none and method_for(8, 4, 14) is none
}

test "whatever is built for a small shape is perfect" {
  items = each(2..=21)
  for size in 2..=items {
    for count in 1..=140 { _ = method_for(items, size, count) }
  }
}
