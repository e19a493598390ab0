import ./core/tally { Layout }
import ./design/choice { search }
import ./exact/combinations
import ./proved { Entrant, Entry }
import ./test/support/contests { fingerprint }
import ./test/support/model { Small }
import ./test/support/reports { checked_deal }

fn numbers(count: Size) -> List<Size> { List.filled_by(count, at => Size(at)) }

test "each counting condition is reported" {
  expect find_obstacle(7, 3, 8) == :uneven_appearances
  expect find_obstacle(8, 3, 8) == :uneven_meetings
  expect find_obstacle(16, 6, 8) == :too_few_panels
}

test "of several broken conditions, the first is named" {
  expect find_obstacle(8, 3, 2) == :uneven_appearances
  expect find_obstacle(8, 4, 2) == :uneven_meetings
}

test "each obstacle's message describes its own condition" {
  expect "{Obstacle.uneven_appearances}".starts_with("the seats don't divide")
  expect "{Obstacle.uneven_meetings}".starts_with("an item's meetings don't divide")
  expect "{Obstacle.too_few_panels}" == "there are fewer panels than items"
}

test "each refusal's message describes its own problem" {
  expect "{Problem.panel_too_small}" == "a panel needs at least two items"
  expect "{Problem.too_few_items}" == "there are too few items to fill a panel"
  expect "{Problem.no_panels}" == "there has to be at least one panel"
  expect "{Problem.too_large}" == "a design can have at most 4294967296 items, and as many seats"
  expect "{Problem.repeated_item(3)}" == "the item at position 3 repeats an earlier one"
}

test "so does each refusal of conflicts" {
  expect "{Problem.unknown_conflict(9)}"
    == "the conflict at position 9 names a panel or an item that doesn't exist"
  expect "{Problem.restricted_panel(2)}"
    == "the panel at position 2 is allowed too few items to fill it"
  expect "{Problem.restricted_item(0)}"
    == "the item at position 0 is allowed in fewer panels than its least share"
  expect "{Problem.under_shares([0, 1, 2])}"
    == "the items at positions 0, 1 and 2 together can't get their least shares"
  expect "{Problem.over_shares([4, 6])}"
    == "the items at positions 4 and 6 together must get more than their greatest shares"
  expect "{Problem.over_shares([4])}"
    == "the item at position 4 must get more than its greatest share"
}

// The claims end at the label's value, and what a person reads is its message.
test "a design's balance is printed as what it is" {
  expect "{deal(numbers(7), 3, 14).balance}" == "perfectly balanced: every pair shares 2 panels"
  expect "{deal(numbers(16), 6, 8, effort: 0).balance}"
    == "perfect balance is impossible: there are fewer panels than items"
  expect "{deal(numbers(15), 5, 21, effort: 0).balance}"
    == "no perfectly balanced design was found, though one may exist"
}

test "the numbers of known designs meet the conditions" {
  (items, size, count) = each((7, 3, 7), (6, 3, 10), (9, 3, 12), (16, 6, 16), (5, 5, 1), (2, 2, 3))
  expect find_obstacle(items, size, count) is none
}

test "numbers that make no design are refused" {
  expect find_obstacle(5, each(1, 0, -1, Int.min_value()), 5) fails :panel_too_small
  expect find_obstacle(each(2, 0, -1), 3, 5) fails :too_few_items
  expect find_obstacle(5, 3, each(0, -1)) fails :no_panels
}

test "the largest numbers are accepted, and larger ones are refused" {
  expect find_obstacle(1 << 32, 1 << 32, 1) is none
  expect find_obstacle(2, 2, 1 << 31) is none
  expect find_obstacle(2, 2, each((1 << 31) + 1, Int.max_value())) fails :too_large
  expect find_obstacle((1 << 32) + 1, 2, 1) fails :too_large
}

test "no numbers make the conditions panic" (items: Int, size: Int, count: Int) {
  _ = find_obstacle(items, size, count) catch _ { return }
}

test "a request that makes no design is refused" {
  expect deal(numbers(5), 1, 5) fails :panel_too_small
  expect deal(numbers(each(0, 2)), 3, 5) fails :too_few_items
  expect deal(numbers(5), 3, 0) fails :no_panels
  expect deal(numbers(5), 3, Int.max_value()) fails :too_large
  expect deal([4, 5, 6, 5], 2, 6) fails :repeated_item(3)
}

test "items are dealt and counted by their own values" {
  names: List<Text> = ["oak", "elm", "ash"]
  design = deal(names, 3, 2)
  expect design.panels.all(panel => panel.sorted() == names.sorted())
  expect design.balance == :perfect(2)
  expect design.pair_count("ash", "oak") == 2
  expect design.pair_count("oak", "oak") is none and design.pair_count("oak", "fir") is none
  expect design.pairs()[0] == Pair<Text> { first: "oak", second: "elm", count: 2 }
}

test "records and tuples that differ in one part are different items" {
  rye = Entry { title: "rye", year: 2026, prize: none }
  entries: List<Entry> = [
    rye,
    Entry { ..rye, year: 2025 },
    Entry { ..rye, prize: "" },
    Entry { ..rye, title: "Rye" },
  ]
  expect deal(entries, 2, 6).balance == :perfect(1)
  expect deal(entries, 2, 6).pair_count(rye, Entry { ..rye, year: 0 }) is none
  expect deal(entries + [rye], 2, 6) fails :repeated_item(4)

  tables: List<(Text, Int)> = [("b", 2), ("b", 1), ("a", 2)]
  expect deal(tables, 2, 6).pair_count(("a", 2), ("b", 2)) == 2
  expect deal(tables + [tables[1]], 2, 6) fails :repeated_item(3)
}

test "records are dealt as their positions would be" (items: List<Entry>, small: Small, seed: Int) {
  expect_same_as_positions(items, small, seed)
}

test "so are tuples" (items: List<(Text, Int)>, small: Small, seed: Int) {
  expect_same_as_positions(items, small, seed)
}

test "so are variants" (items: List<Entrant>, small: Small, seed: Int) {
  expect_same_as_positions(items, small, seed)
}

test "so are lists" (items: List<List<u8>>, small: Small, seed: Int) {
  expect_same_as_positions(items, small, seed)
}

fn expect_same_as_positions<T: Key + Copy + Owned>(drawn: [T], small: Small, seed: Int) {
  items = Set.of(drawn).keys()
  if items.size < 2 { return }
  size = min(small.size, items.size)
  design = deal(items, size, small.count, seed, effort: 0)
  numbered = deal(numbers(items.size), size, small.count, seed, effort: 0)
  expect design.items == items and design.balance == numbered.balance
  expect design.panels == numbered.panels.map(panel => panel.map(at => items[at]))
  expect design.groups == numbered.groups.map(group => group.map(at => items[at]))
  expect design.unconnected() == numbered.unconnected().map(at => items[at])
  expect design.pairs() == numbered.pairs()
    .map(pair => Pair { first: items[pair.first], second: items[pair.second], count: pair.count })
  expect design.pairs().all(pair => design.pair_count(pair.second, pair.first) == pair.count)
}

test "any design is fair, and its counts and label are true" (small: Small, seed: Int) {
  _ = checked_deal(small.shape(), [], seed, effort: 1)
}

// Generated shapes seldom meet the counting conditions.
test "so is each small design that meets the counting conditions" {
  for items in 2..=16 {
    for size in 2..=items {
      for count in 1..=36 {
        if find_obstacle(items, size, count) is none {
          _ = checked_deal(Shape(items, size, count), [], 0, effort: 1)
        }
      }
    }
  }
}

test "a design is repeated by its seed, and changed by another" {
  first = deal(numbers(20), 4, 12, seed: 1)
  expect deal(numbers(20), 4, 12, seed: 1).panels == first.panels
  expect deal(numbers(20), 4, 12, seed: 2).panels != first.panels
}

test "in an exact design too, the seed decides who sits with whom" {
  (items, size, count) = each((7, 3, 7), (7, 4, 7), (13, 4, 13), (16, 4, 20))
  var seated = Set<Size>()
  for seed in 0..100 {
    design = deal(numbers(items), size, count, seed)
    for panel in design.panels {
      if panel.has(0) and panel.has(1) { seated.extend(panel) }
    }
  }

  expect seated.size == items
}

test "in a round robin, no item always sits first or has all of the first panels" {
  design = deal(numbers(30), 2, 435, seed: each(0..5))
  for item in design.items {
    expect design.panels.count(panel => panel[0] == item) < 29
    expect not design.panels[..29].all(panel => panel.has(item))
  }
}

test "the seed decides which item gets an extra appearance" {
  (items, size, count) = each((5, 2, 3), (7, 3, 6), (7, 3, 8), (7, 3, 10), (9, 3, 2), (9, 3, 17))
  var lucky = Set<Size>(), unlucky = Set<Size>()
  for seed in 0..60 {
    panels = deal(numbers(items), size, count, seed).panels
    for item in numbers(items) {
      extra = panels.count(panel => panel.has(item)) - size * count / items
      if extra == 1 { lucky.add(item) } else { unlucky.add(item) }
    }
  }

  expect lucky.size == items and unlucky.size == items
}

test "the groups are exactly what chains of comparisons connect" (small: Small, seed: Int) {
  shape = small.shape()
  design = deal(shape.items(), shape.panel_size, shape.panel_count, seed, effort: 1)
  expect design.groups.flat_map(group => group).sorted() == design.items
  expect design.groups.size == model.fewest_groups(shape)
  expect design.groups[0].size == model.largest_group(shape)
  for group in design.groups {
    expect group == model.reached(design.panels, group[0]) and group.size <= design.groups[0].size
  }

  expect design.unconnected().sorted()
    == design.items.filter(item => not design.groups[0].has(item))
}

test "hundreds of items, with about enough panels to connect them, are truly reported" {
  (size, count) = each((2, 100), (2, 260), (2, 299), (3, 140), (3, 150), (7, 49), (7, 80))
  shape = Shape(300, size, count)
  design = deal(shape.items(), size, count, effort: each(0, 1))
  expected = model.groups(300, design.panels)
  expect design.groups == expected and expected.size == model.fewest_groups(shape)
  expect design.unconnected() == expected[1..].flat_map(group => group)
}

test "pairs are truly reported when too few meet for a full table" {
  _ = checked_deal(Shape(120, each(2, 4), 50), [], 0, effort: 1)
}

test "too few panels leave items unconnected" {
  design = deal(numbers(7), 3, 2)
  expect design.groups.map(group => group.size) == [3, 3, 1]
  expect design.unconnected().size == 4
}

test "more effort gives more even pair counts" {
  shape = Shape(30, 5, 40)
  scores = [u32(0), 1, 20].map(
    effort => model.unevenness(shape, deal(numbers(30), 5, 40, 0, effort).panels)
  )
  expect scores[0] > scores[1] > scores[2]
}

// These meet the counting conditions, and are known from other arguments to have no perfect design.
test "a search that fails isn't reported as an impossibility" {
  (items, size, count) = each((15, 5, 21), (22, 7, 22), (43, 7, 43))
  expect deal(numbers(items), size, count, effort: each(0, 2)).balance == :not_found
}

test "an exact design needs no search" {
  design = deal(numbers(30), 2, 435, effort: 0)
  expect design.method == :all_combinations and design.balance == :perfect(1)
  expect deal(numbers(30), 2, 433, effort: 0).method == :search
}

// The largest planes here have order 9.
test "an exact design is used whenever one fits, and is truly named" {
  items = each(2..=91)
  for size in 2..=items {
    counts = numbers(200)[1..].filter(count => find_obstacle(items, size, count) is none)
    for count in counts.first_items(2) {
      design = deal(numbers(items), size, count, effort: 0)
      expect design.method == promised_method(items, size, count)
      expect design.method == :search or model.is_perfect(Shape(items, size, count), design.panels)
    }
  }
}

// README.md's list of designs, for numbers that meet the counting conditions.
fn promised_method(items: Int, size: Int, count: Int) -> Method {
  if count % model.possible_panels(items, size) == 0 { return :all_combinations }
  if family_of(items, size) is some(family) { return family }
  if family_of(items, items - size) is some(family) { :complement(family) } else { :search }
}

fn family_of(items: Int, size: Int) -> Method? {
  if size == 3 { return :triple_system }
  for q in 2..=size {
    if not model.is_prime_power(q) { continue }
    if (items, size) == (q * q, q) { return :affine_plane }
    if (items, size) == (q * q + q + 1, q + 1) { return :projective_plane }
  }

  none
}

// A caller may keep just a draw's arguments, and deal it again later.
test "exact designs, and searches that no exact design helps, keep their panels" {
  (items, size, count, expected) = each(
    (7, 3, 14, 781646009),
    (9, 3, 84, 544093307),
    (16, 4, 40, 562235273),
    (21, 5, 21, 870935127),
    (16, 12, 20, 372234225),
    (12, 2, 66, 49529668),
    (20, 4, 12, 140440912),
    (57, 8, 55, 668602085),   // Two fewer than a plane has.
    (36, 6, 41, 708015319),   // A square, but not of a prime power.
    (25, 3, 12, 898198668),   // Just enough panels to connect the items.
    (100, 4, 25, 371267982),  // Just enough seats for one each.
    (100, 4, 9, 249796830),
    (13, 4, 37, 619267055),  // The search beats adding to two planes.
  )
  expect fingerprint(deal(numbers(items), size, count, seed: 3, effort: 2).panels) == expected
}

// Each pair count that occurs, in order, with the number of pairs that have it.
fn spread_of(design: Design<Size>) -> List<(Int, Int)> {
  met = design.pairs()
  unmet = design.items.size * (design.items.size - 1) / 2 - met.size
  var pairs = Map<Int, Int>()
  if unmet > 0 { pairs[0] = unmet }
  for pair in met { pairs.increment(pair.count) }
  pairs.map((count, total) => (count, total)).sorted()
}

// Each kind of exact design, with its number of panels.
const exact_designs: List<(Size, Int, Int)> = [
  (3, 2, 3),
  (6, 5, 6),
  (8, 4, 70),
  (12, 2, 66),
  (7, 3, 35),
  (7, 3, 7),
  (9, 3, 12),
  (10, 3, 30),
  (11, 3, 55),
  (14, 3, 182),
  (16, 4, 20),
  (21, 5, 21),
  (10, 7, 30),
  (16, 12, 20),
  (13, 9, 13),
]

test "an exact design with one panel too many is cut down" (seed: Int) {
  for (items, size, count) in exact_designs {
    for copies in [1, 3] {
      shape = Shape(items, size, copies * count - 1)
      design = deal(shape.items(), size, shape.panel_count, seed, effort: 0)
      expect design.method == :cut_down(promised_method(items, size, copies * count))
      expect model.is_fair(shape, design.panels) and model.is_level(shape, design.panels)
      expect design.unconnected().is_empty()
    }
  }
}

test "one judge too few leaves just that panel's pairs short" {
  design = deal(numbers(49), 7, 55)
  expect spread_of(design) == [(0, 21), (1, 1_155)]
  expect design.balance == :impossible(:uneven_appearances)
  expect design.method == :cut_down(:affine_plane)

  expect spread_of(deal(numbers(57), 8, 113)) == [(1, 28), (2, 1_568)]
  expect spread_of(deal(numbers(99), 3, 1_616, effort: 0)) == [(0, 3), (1, 4_848)]
  expect spread_of(deal(numbers(57), 49, 56)) == [(41, 1_176), (42, 420)]
}

test "an exact design with one panel too few is added to" (seed: Int) {
  for (items, size, count) in exact_designs {
    for copies in [1, 3] {
      shape = Shape(items, size, copies * count + 1)
      design = deal(shape.items(), size, shape.panel_count, seed, effort: 0)
      expect design.method == :added_to(promised_method(items, size, copies * count))
      expect model.is_fair(shape, design.panels) and model.is_level(shape, design.panels)
    }
  }
}

test "extra judges leave no pair of a plane unmet" {
  expect spread_of(deal(numbers(57), 8, 58)) == [(1, 1_568), (2, 28)]
  design = deal(numbers(57), 8, 70)
  expect spread_of(design) == [(1, 1_232), (2, 364)]
  expect design.method == :added_to(:projective_plane)
}

test "the search's design is kept where adding to an exact one would be less even" {
  expect deal(numbers(13), 4, 24).method == :search
}

test "a tie goes to the exact design" {
  design = deal(numbers(7), 3, 12)
  expect spread_of(design) == [(1, 6), (2, 15)] and design.method == :added_to(:triple_system)
  expect model.is_level(Shape(7, 3, 12), search(Shape(7, 3, 12), 0, 100))
}

test "the largest exact design is added to, unless the search is more even" {
  (items, size, exact, next) = each((5, 2, 20, 30), (6, 3, 10, 20), (7, 4, 7, 14), (13, 4, 26, 39))
  (seed, effort) = each((0, u32(0)), (1, u32(0)), (2, u32(1)))
  for left_over in 1..next - exact - 1 {
    shape = Shape(items, size, exact + left_over)
    design = deal(shape.items(), size, shape.panel_count, seed, effort)
    searched = search(shape, seed, effort)
    added = deal(shape.items(), size, exact).panels
      + deal(shape.items(), size, left_over, seed, effort).panels
    if model.squared_counts(shape, searched) < model.squared_counts(shape, added) {
      expect design.method == :search and design.panels == searched
    } else {
      expect design.method == :added_to(promised_method(items, size, exact))
      expect model.is_perfect(Shape(items, size, exact), design.panels[..exact])
      expect model.squared_counts(shape, design.panels) == model.squared_counts(shape, added)
    }
  }
}

test "no design is less even or less connected than the search's" (small: Small, seed: Int) {
  expect_no_worse_than_search(small.shape(), seed, 1)
}

test "nor is any design for a few items" {
  items = each(3..=10)
  for size in 2..=items {
    for count in 1..=45 {
      expect_no_worse_than_search(Shape(items, size, count), count, 0)
    }
  }
}

fn expect_no_worse_than_search(shape: Shape, seed: Int, effort: u32) {
  design = deal(shape.items(), shape.panel_size, shape.panel_count, seed, effort)
  searched = search(shape, seed, effort)
  expect model.squared_counts(shape, design.panels) <= model.squared_counts(shape, searched)
  expect design.groups[0].size >= model.groups(shape.item_count, searched)[0].size
}

test "a prime power's square of items is level in any number of panels" {
  q = each(2, 3, 4, 5, 7, 8, 9)
  plane = q * q + q
  for count in 1..=2 * plane + q {
    shape = Shape(q * q, q, count)
    design = deal(shape.items(), q, count, seed: count, effort: 0)
    spread = spread_of(design)
    expect spread[spread.size - 1].0 - spread[0].0 <= 1 and model.is_fair(shape, design.panels)
    expect design.groups.size == model.fewest_groups(shape)
    if count < plane - 1 {
      expect design.method == :cut_down(:affine_plane)
    } else if 0 < count % plane < plane - 1 {
      expect design.method == :added_to(promised_method(q * q, q, count - count % plane))
    }
  }
}

test "part of an affine plane is used for any number of judges" {
  square = deal(numbers(64), 8, 64)
  expect spread_of(square) == [(0, 224), (1, 1_792)]
  expect square.items.all(item => square.panels.count(panel => panel.has(item)) == 8)

  expect spread_of(deal(numbers(49), 7, 100)) == [(1, 252), (2, 924)]

  few = deal(numbers(49), 7, 8)
  expect spread_of(few) == [(0, 1_008), (1, 168)] and few.groups.size == 1
}

test "a design that was cut down or added to is truly reported" (seed: Int) {
  for (items, size, count) in [(16, 4, 3), (16, 4, 18), (16, 4, 19), (16, 4, 30), (13, 9, 16)] {
    _ = checked_deal(Shape(items, size, count), [], seed, effort: 1)
  }
}

test "too few panels make one large group, whatever the seed" (seed: Int) {
  design = deal(numbers(100), 4, 30, seed)
  expect design.groups.map(group => group.size) == [64] + List.filled(9, Size(4))
  expect design.unconnected().size == 36 and design.method == :search

  larger = deal(numbers(1_000), 3, 450, seed)
  expect larger.groups.map(group => group.size) == [703] + List.filled(99, Size(3))
  expect larger.unconnected().size == 297
}

test "any panels that are too few have the largest group, the fewest groups and no repeated pair" {
  items = each(3..=40)
  for size in 2..items {
    for count in 1..(items - 1).ceil_div(size - 1) {
      shape = Shape(items, size, count)
      design = deal(shape.items(), size, count, seed: count, effort: 0)
      expect model.is_fair(shape, design.panels) and design.pairs().all(pair => pair.count == 1)
      expect design.groups.size == model.fewest_groups(shape)
      expect design.groups[0].size == model.largest_group(shape)
    }
  }
}

test "no fair panels at all have a larger group" {
  (items, size, count) = each((5, 2, 3), (6, 2, 4), (7, 2, 4), (7, 2, 5), (8, 3, 3))
  shape = Shape(items, size, count)
  expect deal(shape.items(), size, count).groups[0].size == largest_group_of_any(shape, [], 0)
}

// Tries every way to finish the panels, with the possible ones from `first` on.
fn largest_group_of_any(shape: Shape, panels: Layout, first: Size) -> Int {
  max_depth 8

  if panels.size == shape.panel_count {
    if not model.is_fair(shape, panels) { return 0 }
    return model.groups(shape.item_count, panels)[0].size
  }

  var largest = 0
  for at, panel in combinations.build(shape.item_count, shape.panel_size) {
    if at >= first {
      largest = max(largest, largest_group_of_any(shape, panels + [panel], at))
    }
  }

  largest
}

test "the seed decides which items are left unconnected" {
  var left_out = Set<Size>()
  for seed in 0..60 { left_out.extend(deal(numbers(13), 3, 5, seed).unconnected()) }
  expect left_out.size == 13
}
