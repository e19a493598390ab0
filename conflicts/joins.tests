import random
import ../search/greedy
import ../test/support/contests { bans_where }
import ../test/support/model { Small }

test "joining keeps the bans and the shares, and never adds a group" (small: Small, seed: Int) {
  shape = small.shape()
  var rng = random.new(seed)
  before = greedy.build(shape, edit rng)
  listed = model.draw_bans_kept_by(shape, before, edit rng)
  after = join_around_bans(shape, before, Bans(listed), 1, 0, edit rng)
  expect model.is_fair(shape, after.layout) and model.keeps(listed, after.layout)
  expect after.groups == model.groups(shape.item_count, after.layout)
  expect after.layout == before or after.groups.size < model.groups(shape.item_count, before).size
}

test "two rings are joined through the only panels that allow it" (seed: Int) {
  shape = Shape(40, 2, 40)
  rings: Layout = shape.items().map(at => [at, at / 20 * 20 + (at + 1) % 20])
  listed = bans_where(shape, (panel, item) => panel / 20 != item / 20 and panel % 20 != 7)
  var rng = random.new(seed)
  expect join_around_bans(shape, rings, Bans(listed), 1, 0, edit rng).groups.size == 1
}
