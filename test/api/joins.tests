// Contests whose conflicts make it hard to connect every item.
import panels { Conflict, Design, deal }
import random
import ../support/model
import ../../core/shape { Shape }

fn dealt_where(
  shape: Shape,
  seed: Int,
  is_allowed: fn(Int, Int) -> Bool,
  effort: u32 = 100,
) -> Design<Size> {
  var conflicts = List<Conflict<Size>>()
  for panel in 0..shape.panel_count {
    for item in shape.items() {
      if not is_allowed(panel, item) { conflicts.push(Conflict { panel, item }) }
    }
  }

  design = deal(shape.items(), shape.panel_size, shape.panel_count, seed, effort, conflicts)
  expect model.is_fair(shape, design.panels)
  expect conflicts.all(each => not design.panels[each.panel].has(each.item))
  design
}

test "five categories are connected by one judge from each who may cross" {
  (shape, items, judges) = each((Shape(90, 4, 30), 18, 6), (Shape(100, 5, 25), 20, 5))
  for seed in 0..100 {
    design = dealt_where(
      shape,
      seed,
      (panel, item) => item / items == panel / judges or panel % judges == 0,
    )
    expect design.unconnected().is_empty()
  }
}

// These have just one seat more than it takes to connect every item.
test "so is any number of categories, whichever of the others those judges may cross to" {
  (size, judges, categories) = (each(2..=5), each(3, 6), each(2, 4, 9))
  items = judges * (size - 1)
  shape = Shape(categories * items, size, categories * judges)
  reach = each(1, categories)
  for seed in 0..5 {
    design = dealt_where(shape, seed, (panel, item) => {
      steps = (item / items - panel / judges).floor_mod(categories)
      steps == 0 or (panel % judges == 0 and steps <= reach)
    })

    expect design.unconnected().is_empty()
  }
}

test "conflicts that a connected design keeps leave one group, with no seat to spare" {
  (size, count, percent) = (each(2..=5), each(6, 12, 24), each(15, 30, 60))
  shape = Shape(count * (size - 1) + 1, size, count)
  for seed in 0..5 {
    hidden = deal(shape.items(), size, count, seed + 5).panels
    var rng = random.new(seed)
    design =
      dealt_where(shape, seed, (panel, item) => hidden[panel].has(item) or rng.below(100) < percent)
    expect design.unconnected().is_empty()
  }
}

// A spare seat has to be passed along this chain, which can take a try for each category.
test "more effort looks harder" {
  shape = Shape(360, 3, 180)
  var split = List<Int>()
  for effort in [u32(0), 100] {
    designs = List.filled_by(
      6,
      seed => dealt_where(shape, seed, (panel, item) => {
        item / 6 == panel / 3 or (panel % 3 == 0 and item / 6 == panel / 3 + 1)
      }, effort),
    )
    split.push(designs.count(design => design.groups.size > 1))
  }

  expect split[0] > 0 and split[1] == 0
}

// Looking for as long as this effort allows would take days.
test "categories that no judge crosses are given up on at once, at any effort" {
  (judges, groups) = each((6, 5), (5, 15))
  design = dealt_where(
    Shape(90, 4, 5 * judges),
    each(0..5),
    (panel, item) => item / 18 == panel / judges,
    u32.max_value(),
  )
  expect design.groups.size == groups
}
