import random
import ../test/support/model { Small }
import ./greedy

fn improved(shape: Shape, seed: Int) -> Layout {
  var rng = random.new(seed)
  improve(shape, greedy.build(shape, edit rng), 100, edit rng)
}

test "swaps keep panels fair, and never leave them less even" (small: Small, seed: Int) {
  shape = small.shape()
  var rng = random.new(seed)
  before = greedy.build(shape, edit rng)
  after = improve(shape, before, 1, edit rng)
  expect model.is_fair(shape, after)
  expect model.unevenness(shape, after) <= model.unevenness(shape, before)
}

test "nor do they break a ban" (small: Small, seed: Int) {
  shape = small.shape()
  var rng = random.new(seed)
  before = greedy.build(shape, edit rng)
  listed = model.draw_bans_kept_by(shape, before, edit rng)
  after = improve(shape, before, 1, edit rng, Bans(listed))
  expect model.is_fair(shape, after) and model.keeps(listed, after)
  expect model.unevenness(shape, after) <= model.unevenness(shape, before)
}

test "a swap changes the counts just as was predicted" (small: Small, seed: Int) {
  shape = small.shape()
  var rng = random.new(seed)
  var search = Search(shape, greedy.build(shape, edit rng), 1)
  for _ in 0..5 {
    seat = Seat { panel: rng.below(shape.panel_count), place: rng.below(shape.panel_size) }
    (other, change) = search.best_swap(seat, Bans([]), edit rng) else continue
    before = model.unevenness(shape, search.layout)
    expect search.unevenness() == before
    search.swap(seat, other)
    expect model.unevenness(shape, search.layout) == before + change
  }

  counts = model.pair_counts(shape, search.layout).sorted()
  expect (search.unevenness() == 0) == (counts[counts.size - 1] - counts[0] <= 1)
}

test "swaps find small perfect designs" {
  shape = each(Shape(8, 4, 14), Shape(10, 4, 15), Shape(11, 5, 11))
  expect Set.of(model.pair_counts(shape, improved(shape, each(0..3)))).size == 1
}

test "no pair meets twice when there's room to avoid it" {
  shape = each(Shape(60, 4, 200), Shape(200, 5, 200))
  expect model.pair_counts(shape, improved(shape, 0)).max() == 1
}

test "pairs that meet many times each are evened out too" {
  shape = each(Shape(9, 4, 100), Shape(10, 5, 91))
  counts = model.pair_counts(shape, improved(shape, each(0..3))).sorted()
  expect counts[counts.size - 1] - counts[0] == 1
}

test "the penalty is exact for the largest counts" {
  surplus = each(-(1 << 31), -2, -1, 0, 1, 2, 1 << 31)
  expect penalty(surplus + 1) - penalty(surplus) == added_penalty(surplus)
}

// Designs this large don't fit in memory, so two panels are real and the rest are only counted.
test "a swap is scored exactly when one pair is in nearly all of the most panels allowed" {
  shape = Shape(each(4, 300), 2, 1 << 31)
  layout: Layout = [[0, 1], [2, 3]]
  var tally = Tally.of(shape, layout)
  tally.add(0, each(1, 2), shape.panel_count - 2)
  var search = Search {
    shape,
    layout,
    tally,
    share: shape.meeting_count() / shape.pair_count(),
    is_marked: shape.items().map(item => layout[0].has(item)),
    work_left: 0,
  }

  (here, there) = (Seat { panel: 0, place: 1 }, Seat { panel: 1, place: 0 })
  change = search.change_from_swap(here, there) else panic("the panels share no item")
  before = search.unevenness()
  search.swap(here, there)
  expect search.unevenness() == before + change
}
