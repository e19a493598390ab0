import random
import ../conflicts/request
import ../search/greedy
import ../test/support/model { Small }

test "a stand-in has the fewest seats, then the fewest meetings, and then is the earliest" {
  // Item 4 goes, so no position changes.
  shape = Shape(4, 2, 3)
  expect fill(shape, Bans([]), [[4, 0], [1, 2], [1, 2]], 4).0[0] == [3, 0]
  expect fill(shape, Bans([]), [[4, 0], [1, 0], [2, 3]], 4).0[0] == [2, 0]
  expect fill(shape, Bans([]), [[0, 4], [0, 4], [0, 4]], 4).0 == [[0, 1], [0, 2], [0, 3]]
}

test "stand-ins are the model's, whatever the bans" (small: Small, seed: Int) {
  whole = small.shape()
  shape = Shape(whole.item_count - 1, whole.panel_size, whole.panel_count) catch _ { return }
  var rng = random.new(seed)
  before = greedy.build(whole, edit rng)
  for gone in whole.items() {
    listed = if gone % 2 == 0 { [] } else { model.draw_bans_kept_by(whole, before, edit rng) }
    bans = Bans(listed).without(gone)
    request.check_room(shape, bans) catch _ { continue }

    items = whole.items().filter(item => item != gone)
    (layout, seats) = fill(shape, bans, before, gone)
    expect model.with_stand_ins(items, before, gone, listed)
      == layout.map(panel => panel.map(at => items[at]))
    expect seats.size == before.count(panel => panel.has(gone))
    expect seats.all(seat => before[seat.panel][seat.place] == gone)
  }
}
