import ../test/support/contests { block }

test "a panel needs just enough items to fill it, and the earliest without them is named" {
  expect check_room(Shape(4, 2, 6), Bans(block([5, 3], [0, 1, 1]))) succeeds
  expect check_room(Shape(4, 2, 6), Bans(block([5, 3], [0, 1, 2]))) fails :restricted_panel(3)
}

test "an item needs just its least share of panels, and the earliest without them is named" {
  expect check_room(Shape(5, 2, 6), Bans(block([0, 1, 2, 3, 3], [4, 2]))) succeeds
  expect check_room(Shape(5, 2, 6), Bans(block([0, 1, 2, 3, 4], [4, 2]))) fails :restricted_item(2)
}

test "with fewer seats than items, an item may be banned everywhere" {
  expect check_room(Shape(5, 2, 2), Bans(block([0, 1], [3]))) succeeds
}

test "a panel is named before an item" {
  expect check_room(Shape(4, 2, 4), Bans(block([1, 2, 3], [0, 1, 2]))) fails :restricted_panel(1)
}
