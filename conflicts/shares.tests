import random
import ../core/bans { Ban }
import ../core/numbering { numbers_from }
import ../core/shape { Shape }
import ../core/tally { Layout }
import ../search/greedy
import ../search/seats { Seat }
import ../test/support/contests { bans_where }
import ../test/support/model { Small }
import ./request

fn evened(shape: Shape, bans: Bans, seed: Int) -> Layout {
  var rng = random.new(seed)
  var seating = Seating(shape, greedy.build(shape, edit rng))
  seating.unseat_banned(bans)
  var mover = Mover(seating, edit rng)
  even_out(edit mover, bans)
  mover.seating.layout
}

fn expect_fair_or_impossible(shape: Shape, listed: [Ban], seed: Int) {
  bans = Bans(listed)
  request.check_room(shape, bans) catch _ {
    expect not model.can_be_kept(shape, listed)
    return
  }

  layout = evened(shape, bans, seed) catch problem {
    expect not model.can_be_kept(shape, listed) and model.is_true_of_shares(problem, shape, listed)
    expect evened(shape, bans, 0) fails same and same == problem
    return
  }

  expect model.is_fair(shape, layout) and model.keeps(listed, layout)
  expect model.can_be_kept(shape, listed)
}

test "shares are evened out unless no dealing could, and a refusal is true" (
  small: Small,
  seed: Int,
) {
  var rng = random.new(seed)
  for _ in 0..10 {
    expect_fair_or_impossible(small.shape(), model.draw_bans(small.shape(), edit rng), seed)
  }
}

test "so it is with any bans at all on the smallest shapes" {
  shape = each(Shape(4, 2, 4), Shape(5, 2, 3), Shape(5, 3, 3), Shape(3, 2, 5), Shape(7, 3, 2))
  cells = shape.item_count * shape.panel_count
  for bits in 0..1 << cells {
    listed =
      bans_where(shape, (panel, item) => (bits >> (panel * shape.item_count + item)) % 2 == 1)
    expect_fair_or_impossible(shape, listed, bits)
  }
}

test "a relay can run through every panel" (seed: Int) {
  // Panel p may hold only items 2p to 2p + 2, and each starts one item too far along.
  shape = Shape(40, 2, 20)
  panels = numbers_from(0, 20)
  bans = Bans(bans_where(shape, (panel, item) => not (2 * panel <= item <= 2 * panel + 2)))
  seating = Seating(shape, panels.map(panel => numbers_from(min(2 * panel + 1, 38), 2)))
  var rng = random.new(seed), mover = Mover(seating, edit rng)
  even_out(edit mover, bans)
  expect mover.seating.layout.flat_map(panel => panel.sorted()) == shape.items()
}

fn evened_within(policy: Policy, listed: [Ban], layout: Layout, seed: Int) -> Layout {
  var rng = random.new(seed), mover = Mover(Seating(Shape(4, 2, layout.size), layout), edit rng)
  even_out_within(edit mover, Bans(listed), policy)
  mover.seating.layout
}

test "a relay among some seats moves no others" (seed: Int) {
  // Item 0 has a seat too many, and item 3 can only get it by way of item 2.
  layout: Layout = [[0, 3], [2, 1], [0, 1], [0, 2]]
  (first, second) = (Seat { panel: 0, place: 0 }, Seat { panel: 1, place: 0 })
  expect evened_within(Policy { scope: :among(Set.of([first, second])) }, [], layout, seed)
    == [[2, 3], [3, 1], [0, 1], [0, 2]]
  expect evened_within(Policy { scope: :among(Set.of([first])) }, [], layout, seed) == layout
}

test "a direct relay moves one seat or none" (seed: Int) {
  layout: Layout = [[0, 3], [2, 1], [0, 1], [0, 2]]
  direct = Policy { is_direct: true }
  (third, fourth) = (Ban { panel: 2, item: 3 }, Ban { panel: 3, item: 3 })
  expect evened_within(direct, [third], layout, seed) == [[0, 3], [2, 1], [0, 1], [3, 2]]
  expect evened_within(direct, [third, fourth], layout, seed) == layout
}
