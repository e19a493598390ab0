import random
import ../core/numbering { numbers_from }
import ../search/greedy
import ../test/support/contests { bans_by_panel }
import ../test/support/model { Small }

test "a pool hands out each panel once, whenever one fits" (small: Small, seed: Int) {
  expect_fitting_panels(small.shape(), seed, sift_at: none)
}

test "so it does once they've moved to a sieve" (small: Small, seed: Int) {
  expect_fitting_panels(small.shape(), seed, sift_at: seed.floor_mod(small.count))
}

test "and when they fill several of its blocks" {
  expect_fitting_panels(Shape(9, each(3, 6), each(63, 64, 65, 128, 200)), each(0..4), each(0, 20))
}

fn expect_fitting_panels(shape: Shape, seed: Int, sift_at: Int?) {
  var rng = random.new(seed), left = numbers_from(0, shape.panel_count)
  layout = greedy.build(shape, edit rng)
  listed = model.draw_bans(shape, edit rng)
  bans = Bans(listed)
  fit = Fit(shape, layout, bans)
  var pool = Pool(left)
  for turn in 0..2 * shape.panel_count {
    if sift_at == turn { pool.sift(fit) }
    position = rng.below(shape.panel_count)
    banned = listed.filter(ban => ban.panel == position)
    fitting = left.filter(panel => not banned.any(ban => layout[panel].has(ban.item)))
    if pool.take_for(position, fit) is some(taken) {
      expect fitting.has(taken)
      left.retain(panel => panel != taken)
    } else {
      expect fitting.is_empty()
    }
  }
}

test "panels that hold a widely banned item share one pile" {
  layout: Layout = [[1, 0], [2, 0], [3, 0]]
  shape = Shape(4, 2, 3)
  bans = Bans(bans_by_panel(shape, panel => [0, panel + 1]))
  fit = Fit(shape, layout, bans)
  var pool = Pool([0, 1, 2])
  for position in 0..3 { expect pool.take_for(position, fit) is none }
  expect pool.piles.keys() == [[0]]
}
