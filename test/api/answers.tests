// Fixes some answers seat for seat, where the rules would allow others. A caller may keep just a
// draw's arguments, and deal it again later.
import ../../core/shape { Shape }
import ../support/contests { bans_where, block, fingerprint }
import ../support/reports { checked_deal }

test "a reordered design keeps its seats, and so does a withdrawal from it" {
  shape = Shape(7, 3, 7)
  design = checked_deal(shape, bans_where(shape, (panel, item) => panel == item))
  expect design.panels
    == [[4, 1, 3], [5, 2, 3], [5, 6, 4], [0, 1, 5], [3, 0, 6], [1, 6, 2], [0, 2, 4]]
  expect design.withdraw(3).panels
    == [[4, 1, 2], [5, 2, 0], [5, 6, 4], [0, 1, 5], [1, 0, 6], [1, 6, 2], [0, 2, 4]]
}

test "an adjusted design keeps its seats, and refuses a withdrawal that a panel can't bear" {
  design = checked_deal(Shape(7, 4, 7), block([0], [0, 1, 2]))
  expect design.panels == [
    [4, 3, 6, 5],
    [2, 6, 4, 0],
    [4, 1, 3, 0],
    [1, 6, 2, 3],
    [1, 4, 5, 2],
    [0, 3, 5, 2],
    [5, 0, 1, 6],
  ]
  expect design.withdraw(3) fails :restricted_panel(0)
}

test "two teams that judge each other keep their seats, until one is too small" {
  shape = Shape(24, 4, 24)
  design = checked_deal(shape, bans_where(shape, (panel, item) => item / 12 == panel / 12))
  expect fingerprint(design.panels) == 356143088

  after = design.withdraw(0).withdraw(1)
  expect fingerprint(after.panels) == 920211389 and after.unconnected().size == 10
  expect "{after.method}" == "a search, adjusted for conflicts, after a withdrawal"
  expect after.withdraw(2) fails :over_shares([1, 2, 3, 4, 5, 6, 7, 8, 9])
}

test "categories that had to be joined keep their seats" {
  shape = Shape(90, 4, 30)
  listed = bans_where(shape, (panel, item) => item / 18 != panel / 6 and panel % 6 != 0)
  design = checked_deal(shape, listed)
  expect design.unconnected().is_empty() and fingerprint(design.panels) == 394642106
}

test "a withdrawal that has to change another seat keeps its choice of seats" {
  design = checked_deal(Shape(10, 8, 8))
  var expected = copy design.panels
  changes = [(1, 9, 4), (2, 9, 7), (3, 9, 6), (4, 9, 1), (5, 9, 6), (7, 9, 2), (6, 6, 5)]
  for (panel, leaving, arriving) in changes {
    place = expected[panel].find(leaving) else panic("panel {panel} doesn't hold item {leaving}")
    expected[panel][place] = arriving
  }

  expect design.withdraw(9).panels == expected
}
