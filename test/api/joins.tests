// Contests whose conflicts make it hard to connect every item.
import random
import ../../core/shape { Shape }
import ../support/contests { bans_where, dealt }
import ../support/reports { checked_deal }

test "five categories are connected by one judge from each who may cross" {
  (shape, items, judges) = each((Shape(90, 4, 30), 18, 6), (Shape(100, 5, 25), 20, 5))
  listed =
    bans_where(shape, (panel, item) => item / items != panel / judges and panel % judges != 0)
  for seed in 0..100 {
    expect checked_deal(shape, listed, seed).unconnected().is_empty()
  }
}

// These have just one seat more than it takes to connect every item.
test "so is any number of categories, whichever of the others those judges may cross to" {
  (size, judges, categories) = (each(2..=5), each(3, 6), each(2, 4, 9))
  items = judges * (size - 1)
  shape = Shape(categories * items, size, categories * judges)
  reach = each(1, categories)
  listed = bans_where(shape, (panel, item) => {
    steps = (item / items - panel / judges).floor_mod(categories)
    steps != 0 and (panel % judges != 0 or steps > reach)
  })

  for seed in 0..5 {
    expect checked_deal(shape, listed, seed).unconnected().is_empty()
  }
}

test "conflicts that a connected design keeps leave one group, with no seat to spare" {
  (size, count, percent) = (each(2..=5), each(6, 12, 24), each(15, 30, 60))
  shape = Shape(count * (size - 1) + 1, size, count)
  for seed in 0..5 {
    hidden = dealt(shape, [], seed + 5).panels
    var rng = random.new(seed)
    listed =
      bans_where(shape, (panel, item) => not hidden[panel].has(item) and rng.below(100) >= percent)
    expect checked_deal(shape, listed, seed).unconnected().is_empty()
  }
}

// A spare seat has to be passed along this chain, which can take a try for each category.
test "more effort looks harder" {
  shape = Shape(360, 3, 180)
  listed = bans_where(shape, (panel, item) => {
    steps = item / 6 - panel / 3
    steps != 0 and (panel % 3 != 0 or steps != 1)
  })

  var split = List<Int>()
  for effort in [u32(0), 100] {
    designs = List.filled_by(6, seed => checked_deal(shape, listed, seed, effort))
    split.push(designs.count(design => design.groups.size > 1))
  }

  expect split[0] > 0 and split[1] == 0
}

// Looking for as long as this effort allows would take days.
test "categories that no judge crosses are given up on at once, at any effort" {
  (judges, groups) = each((6, 5), (5, 15))
  shape = Shape(90, 4, 5 * judges)
  listed = bans_where(shape, (panel, item) => item / 18 != panel / judges)
  expect checked_deal(shape, listed, each(0..5), u32.max_value()).groups.size == groups
}
