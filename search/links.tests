import random
import ../core/groups
import ../core/shape { Shape }
import ../test/support/model { Small }
import ./greedy

fn expect_joined(shape: Shape, before: Layout) {
  var layout = copy before
  join_by_swaps(shape, edit layout)
  expect model.is_fair(shape, layout)
  expect groups.find(shape.item_count, layout).size == model.fewest_groups(shape)
  expect model.unevenness(shape, layout) <= model.unevenness(shape, before)
}

test "rings are joined into one" {
  expect_joined(Shape(8, 2, 8), [[0, 1], [1, 2], [2, 0], [3, 4], [4, 5], [5, 3], [6, 7], [7, 6]])
}

test "a repeated panel has a seat to spare for each of two lone ones" {
  expect_joined(Shape(9, 3, 4), [[3, 4, 5], [6, 7, 8], [0, 1, 2], [2, 1, 0]])
}

test "greedy panels end in as few groups as their shape allows" (small: Small, seed: Int) {
  var rng = random.new(seed)
  expect_joined(small.shape(), greedy.build(small.shape(), edit rng))
}

test "so do panels that are barely enough to connect the items" {
  shape = Shape(25, each(2, 3), each(10..28))
  var rng = random.new(each(0..4))
  expect_joined(shape, greedy.build(shape, edit rng))
}
