import ../core/bans { Ban }
import ../search/greedy
import ../test/support/model { Small }

// The last item goes, so that no position changes.
fn without_last(item_count: Size, layout: Layout, listed: [Ban] = []) -> Layout {
  shape = Shape(item_count, layout[0].size, layout.size)
  Dealing(shape, Bans(listed), layout).without(item_count - 1).layout
}

test "other stand-ins are chosen if the first choices are unfair" {
  // Seating 2 and then 0 would give item 0 three seats, and item 3 one.
  expect without_last(5, [[0, 1], [0, 2], [1, 4], [3, 4]]) == [[0, 1], [0, 2], [1, 3], [3, 2]]
}

test "another seat changes if no stand-in is fair" {
  // Item 2 needs another seat, and it's already in the only panel that has one free.
  before: Layout = [[0, 1], [0, 1], [2, 3]]
  after = without_last(4, before)
  expect model.is_fair(Shape(3, 2, 3), after) and model.other_changes(before, after, 3) == 1
}

test "a panel that allows no stand-in is refused" {
  listed = [Ban { panel: 1, item: 0 }, Ban { panel: 1, item: 1 }]
  expect without_last(4, [[0, 1], [2, 3]], listed) fails :restricted_panel(1)
}

test "a withdrawal is fair, moves other seats only if it must, and is refused only if none can be" (
  small: Small,
  seed: Int,
) {
  expect_least_change(small.shape(), seed)
}

// Stand-ins are likeliest to be unfair when a panel holds many of the items.
test "so is each withdrawal from a few items" {
  items = each(3..=9)
  for size in 2..items {
    for count in 1..=24 { expect_least_change(Shape(items, size, count), count) }
  }
}

fn expect_least_change(whole: Shape, seed: Int) {
  shape = Shape(whole.item_count - 1, whole.panel_size, whole.panel_count) catch _ { return }
  var rng = random.new(seed)
  layout = greedy.build(whole, edit rng)
  gone = whole.item_count - 1
  kept = layout.map(panel => panel.filter(item => item != gone))
  for round in 0..6 {
    drawn = if round == 0 { [] } else { model.draw_bans_kept_by(whole, layout, edit rng) }
    listed = drawn.filter(ban => ban.item != gone)
    after = without_last(whole.item_count, layout, drawn) catch _ {
      expect not model.can_be_kept(shape, listed)
      continue
    }

    expect model.is_fair(shape, after) and model.keeps(listed, after)
    changes = model.other_changes(layout, after, gone)
    needed = model.unfillable_seats(shape, kept, listed)
    expect (changes == 0) == (needed == 0)
    if listed.is_empty() { expect changes == needed }
  }
}
