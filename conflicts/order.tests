import random
import ../core/bans { Ban }
import ../test/support/model { Small }
import ../search/greedy

fn expect_best_order(shape: Shape, layout: Layout, listed: [Ban], edit rng: Rng) {
  after = reordered(shape, layout, Bans(listed), edit rng)
  broken = Set.of(listed.filter(ban => after[ban.panel].has(ban.item)).map(ban => ban.panel))
  expect after.sorted() == layout.sorted()
  expect layout.size - broken.size == model.most_that_fit(listed, layout)
  expect model.keeps(listed, reordered(shape, layout, Bans(listed), edit rng, needs_all: true))
    == broken.is_empty()
}

test "no order has fewer panels that break a ban" (small: Small, seed: Int) {
  shape = small.shape()
  var rng = random.new(seed)
  layout = greedy.build(shape, edit rng)
  for _ in 0..10 {
    expect_best_order(shape, layout, model.draw_bans(shape, edit rng), edit rng)
  }
}

test "nor with any bans at all on four separate panels" {
  layout: Layout = [[0, 4], [1, 5], [2, 6], [3, 7]]
  var rng = random.new(0)
  for bits in 0..1 << 16 {
    listed = run_of_items(0, 16)
      .filter(bit => (bits >> bit) % 2 == 1)
      .map(bit => Ban { panel: bit / 4, item: bit % 4 })
    expect_best_order(Shape(8, 2, 4), layout, listed, edit rng)
  }
}

test "nor when so few panels fit each position that they're sifted" {
  shape = Shape(21, 16, 3_000)
  var rng = random.new(0)
  layout = greedy.build(shape, edit rng)
  var listed = List<Ban>()
  for panel, items in layout.reversed() {
    left_out = shape.items_except(items)
    listed.append(rng.sample(left_out, 4).map(item => Ban { panel, item }))
  }

  after = reordered(shape, layout, Bans(listed), edit rng)
  expect after.sorted() == layout.sorted() and model.keeps(listed, after)
}
