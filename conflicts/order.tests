import random
import ../core/bans { Ban }
import ../search/greedy
import ../test/support/contests { bans_by_panel, bans_where }
import ../test/support/model { Small }

fn expect_best_order(shape: Shape, layout: Layout, listed: [Ban], edit rng: Rng) {
  after = reordered(shape, layout, Bans(listed), edit rng)
  broken = Set.of(listed.filter(ban => after[ban.panel].has(ban.item)).map(ban => ban.panel))
  expect after.sorted() == layout.sorted()
  expect layout.size - broken.size == model.most_that_fit(listed, layout)
  expect model.keeps(listed, reordered(shape, layout, Bans(listed), edit rng, needs_all: true))
    == broken.is_empty()
}

test "no order has fewer panels that break a ban" (small: Small, seed: Int) {
  shape = small.shape()
  var rng = random.new(seed)
  layout = greedy.build(shape, edit rng)
  for _ in 0..10 {
    expect_best_order(shape, layout, model.draw_bans(shape, edit rng), edit rng)
  }
}

test "nor with any bans at all on four separate panels" {
  shape = Shape(8, 2, 4)
  layout: Layout = [[0, 4], [1, 5], [2, 6], [3, 7]]
  var rng = random.new(0)
  for bits in 0..1 << 16 {
    listed = bans_where(shape, (panel, item) => item < 4 and (bits >> (4 * panel + item)) % 2 == 1)
    expect_best_order(shape, layout, listed, edit rng)
  }
}

test "nor when so few panels fit each position that they're sifted" {
  shape = Shape(21, 16, 3_000)
  var rng = random.new(0)
  layout = greedy.build(shape, edit rng)
  reversed = layout.reversed()
  listed = bans_by_panel(shape, panel => rng.sample(shape.items_except(reversed[panel]), 4))
  after = reordered(shape, layout, Bans(listed), edit rng)
  expect after.sorted() == layout.sorted() and model.keeps(listed, after)
}
