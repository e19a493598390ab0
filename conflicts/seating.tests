import random
import ../core/bans { Ban }
import ../search/greedy
import ../test/support/model { Small }

test "banned items lose their seats, and no others do" (small: Small, seed: Int) {
  shape = small.shape()
  var rng = random.new(seed)
  before = greedy.build(shape, edit rng)
  listed = model.draw_bans_kept_by(shape, greedy.build(shape, edit rng), edit rng)
  var seating = Seating(shape, before)
  seating.unseat_banned(Bans(listed))
  after = seating.layout
  expect model.keeps(listed, after) and after.all(panel => Set.of(panel).size == shape.panel_size)
  expect seating.turns == shape.items().map(item => Int(after.count(panel => panel.has(item))))
  for panel, items in before {
    expect items.all(item => after[panel].has(item) or listed.has(Ban { panel, item }))
  }
}

test "a freed seat goes to the allowed item with the fewest" {
  var seating = Seating(Shape(5, 2, 2), [[0, 1], [1, 2]])
  seating.unseat_banned(Bans([Ban { panel: 0, item: 0 }, Ban { panel: 0, item: 3 }]))
  expect seating.layout == [[4, 1], [1, 2]]
}
