// Dealing with conflicts, as a caller sees it.
import panels { Conflict, deal }
import random
import ../../core/bans { Ban }
import ../../core/numbering { numbers_from }
import ../../core/shape { Shape }
import ../support/contests { bans_where, block }
import ../support/model { Small }
import ../support/reports { checked_deal }

fn span(first: Size, last: Size) -> List<Size> { numbers_from(first, last - first + 1) }

// Panel i can't hold any item of item i's team.
fn teams(count: Size, size: Size) -> List<Ban> {
  span(0, count - 1).chunks(size).list().flat_map(team => block(team, team))
}

test "the plain design is kept, else reordered, else adjusted, else refused" (
  small: Small,
  seed: Int,
) {
  shape = small.shape()
  var rng = random.new(seed)
  original = checked_deal(shape, [], seed, 0)
  for _ in 0..5 {
    listed = model.draw_bans(shape, edit rng)
    design = checked_deal(shape, listed, seed, 0) catch problem {
      expect not model.can_be_kept(shape, listed)
      expect checked_deal(shape, listed, 0, 1) fails same and same == problem
      continue
    }

    if model.most_that_fit(listed, original.panels) < shape.panel_count {
      expect design.method == :adjusted(original.method)
    } else {
      expect design.panels.sorted() == original.panels.sorted()
      expect design.method == original.method and design.balance == original.balance
    }
  }

  kept = model.draw_bans_kept_by(shape, original.panels, edit rng)
  expect checked_deal(shape, kept, seed, 0).panels == original.panels
}

test "the order of conflicts and their repeats change nothing" (small: Small, seed: Int) {
  shape = small.shape()
  var rng = random.new(seed)
  listed =
    model.draw_bans_kept_by(shape, checked_deal(shape, [], rng.below(99), 0).panels, edit rng)
  var jumbled = listed + listed.first_items(40)
  rng.shuffle(edit jumbled)
  expect checked_deal(shape, jumbled, seed, 1).panels == checked_deal(shape, listed, seed, 1).panels
}

test "a conflict names an item by its value, and the earliest unknown one is refused" {
  names: List<Text> = ["oak", "elm", "ash"]
  known = Conflict<Text> { panel: 2, item: "elm" }
  expect deal(names, 2, 3, seed: each(0..5), conflicts: [known]).panels[2].sorted()
    == ["ash", "oak"]

  (panel, item) =
    each((3, "oak"), (-1, "oak"), (Int.max_value(), "oak"), (Int.min_value(), "oak"), (0, "fir"))
  unknown = Conflict<Text> { panel, item }
  expect deal(names, 2, 3, conflicts: [known, known, unknown, unknown]) fails :unknown_conflict(2)
}

test "refusals of the items and the numbers come first" {
  conflicts = [Conflict { panel: -1, item: 9 }]
  expect deal([0, 1], 1, 1, conflicts: conflicts) fails :panel_too_small
  expect deal([0, 1], 3, 1, conflicts: conflicts) fails :too_few_items
  expect deal([0, 1], 2, 0, conflicts: conflicts) fails :no_panels
  expect deal([0, 1], 2, 1 << 32, conflicts: conflicts) fails :too_large
  expect deal([0, 0], 2, 1, conflicts: conflicts) fails :repeated_item(1)
}

test "peer review keeps a perfect design, at any seed" (seed: Int) {
  for shape in [Shape(7, 3, 7), Shape(57, 8, 57)] {
    design = checked_deal(shape, teams(shape.item_count, 1), seed)
    expect design.balance == :perfect(1) and design.method == checked_deal(shape, [], seed).method
  }
}

test "small teams get the plain design's panels, reordered" {
  design = checked_deal(Shape(60, 4, 60), teams(60, 5))
  expect design.panels.sorted() == checked_deal(Shape(60, 4, 60), []).panels.sorted()
  expect design.pairs().size == 360 and design.method == :search
}

test "large teams get an adjusted design, in which no pair meets twice" {
  design = checked_deal(Shape(30, 4, 30), teams(30, 10), seed: each(0..10))
  expect design.pairs().size == 180 and design.groups.size == 1
  expect design.method == :adjusted(:search)
}

test "two teams that judge only each other are two groups" {
  design = checked_deal(Shape(24, 4, 24), teams(24, 12))
  expect design.items.all(item => design.panels.count(panel => panel.has(item)) == 4)
  expect design.groups.size == 2 and design.unconnected() == span(12, 23)
}

test "a judge on each side with no conflicts is enough to join them" (seed: Int) {
  listed = teams(24, 12).filter(ban => ban.panel % 12 != 5)
  for size in 2..=4 {
    for effort in [u32(0), 1] {
      expect checked_deal(Shape(24, size, 24), listed, seed, effort).groups.size == 1
    }
  }
}

test "an adjusted design with no panels to spare has as few groups as its numbers allow" {
  (size, count) = each((2, 36), (2, 35), (2, 30), (3, 18), (3, 15), (6, 7))
  shape = Shape(36, size, count)
  listed = bans_where(shape, (panel, item) => panel % 3 == item % 3) + block([0], span(0, 23))
  for seed in 0..10 {
    expect checked_deal(shape, listed, seed, 1).groups.size == model.fewest_groups(shape)
  }
}

test "one judge's conflicts leave most of a plane" {
  design = checked_deal(Shape(57, 8, 57), block([0], span(0, 39)))
  expect design.items.all(item => design.panels.count(panel => panel.has(item)) == 8)
  expect design.pairs().size >= 1_596 - 112 and design.method == :adjusted(:projective_plane)
}

test "so they do at any seed, with no search" (seed: Int) {
  expect checked_deal(Shape(57, 8, 57), block([0], span(0, 39)), seed, 0).pairs().size
    >= 1_596 - 112
}

test "the search may replace any panel, for more even pair counts" {
  small = checked_deal(Shape(7, 4, 7), block([0], span(0, 2)))
  expect small.panels[0].sorted() == span(3, 6) and small.balance == :perfect(2)

  (shape, listed) = (Shape(19, 16, 57), block([0], span(0, 2)))
  expect model.squared_counts(shape, checked_deal(shape, listed).panels)
    < model.squared_counts(shape, checked_deal(shape, listed, effort: 0).panels)
}

test "conflicts that rule out perfect balance don't make it impossible" {
  design = checked_deal(Shape(4, 2, 6), block([0, 1, 2], [0]) + block([3, 4, 5], [1]))
  expect design.items.all(item => design.panels.count(panel => panel.has(item)) == 3)
  expect design.pair_count(0, 1) == 0 and design.pair_count(2, 3) == 0
  expect design.groups.size == 1 and design.balance == :not_found
}

test "the only fair dealing is found with no effort" (seed: Int) {
  shape = Shape(200, 2, 100)
  listed = bans_where(shape, (panel, item) => item >= 200 - 2 * panel)
  for at, panel in checked_deal(shape, listed, seed, 0).panels {
    expect panel.sorted() == span(198 - 2 * at, 199 - 2 * at)
  }
}

test "an unknown conflict is named before a panel, and a panel before an item" {
  shape = Shape(7, 3, 7)
  var listed = block(span(0, 3), [0])
  design = checked_deal(shape, listed)
  expect design.balance == :perfect(1) and design.panels[4..].all(panel => panel.has(0))
  listed += block([4], [0])
  expect checked_deal(shape, listed) fails :restricted_item(0)
  listed += block([2], span(1, 4))
  expect checked_deal(shape, listed) fails :restricted_panel(2)
  listed.push(each(Ban { panel: 7, item: 0 }, Ban { panel: 0, item: 7 }))
  expect checked_deal(shape, listed) fails :unknown_conflict(9)
}

test "items that together can't have their shares are named" {
  (seed, effort) = each((0, u32(100)), (1, u32(0)), (2, u32(0)))
  expect checked_deal(
    Shape(7, 2, 4),
    block(span(0, 2), span(0, 2)),
    seed,
    effort,
  ) fails :under_shares([0, 1, 2])
  expect checked_deal(Shape(7, 2, 3), block([0, 1], span(0, 3)), seed, effort) fails :over_shares([
    4, 5, 6,
  ])
}

test "of a set and the rest of the items, the smaller is named" {
  expect checked_deal(Shape(20, 2, 10), block(span(0, 8), span(0, 2))) fails :under_shares([
    0, 1, 2,
  ])
  expect checked_deal(Shape(20, 2, 10), block([0, 1], span(3, 19))) fails :over_shares([0, 1, 2])
}

test "more effort gives an adjusted design no more groups" (small: Small, seed: Int) {
  shape = small.shape()
  var rng = random.new(seed)
  listed =
    model.draw_bans_kept_by(shape, checked_deal(shape, [], rng.below(99), 0).panels, edit rng)
  (hasty, careful) = (checked_deal(shape, listed, seed, 0), checked_deal(shape, listed, seed, 1))
  if checked_deal(shape, [], seed, 0).panels == checked_deal(shape, [], seed, 1).panels {
    expect careful.groups.size <= hasty.groups.size
  }
}
