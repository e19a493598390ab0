type Position = Int where 0 <= it < 6

test "bans agree with the list that they came from" (pairs: List<(Position, Position)>) {
  listed = pairs.map(((panel, item)) => Ban { panel, item })
  bans = Bans(listed)
  shape = Shape(6, 2, 6)
  for item in 0..6 {
    for panel in 0..6 {
      expect bans.allows(panel, item) == not listed.has(Ban { panel, item })
    }

    expect bans.counts_by_item(shape)[item] == Set.of(listed).count(ban => ban.item == item)
  }

  expect Bans(listed.reversed() + listed) == bans
}

test "a ban is only broken by its own panel" {
  layout: Layout = [[0, 1], [2, 3], [3, 0]]
  expect Bans([]).are_kept_by(layout)
  expect Bans([Ban { panel: 1, item: 0 }]).are_kept_by(layout)
  expect not Bans([Ban { panel: each(0, 2), item: 0 }]).are_kept_by(layout)
}
