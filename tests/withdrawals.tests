// Withdrawing an item, as a caller sees it.
import panels { Design, Problem, deal }
import ../core/plain

fn dealt(item_count: Size, panel_size: Int, panel_count: Int) -> Design<Size> {
  deal(List.filled_by(item_count, at => Size(at)), panel_size, panel_count)
}

// Each panel that held the item, with the item that's now in its seat. No other seat has changed.
fn stand_ins(before: Design<Size>, after: Design<Size>, gone: Size) -> List<(Int, Size)> {
  expect plain.other_changes(before.panels, after.panels, gone) == 0
  var found = List<(Int, Size)>()
  for panel, held in before.panels {
    if held.find(gone) is some(place) { found.push((panel, after.panels[panel][place])) }
  }

  found
}

// How many pairs meet once, twice and so on, up to the most that any do.
fn pairs_by_count(design: Design<Size>) -> List<Int> {
  var totals = List<Int>()
  for pair in design.pairs() {
    totals.grow_to(pair.count, 0)
    totals[pair.count - 1] += 1
  }

  totals
}

test "a withdrawal gives a new design, and leaves the old one as it was" {
  first = dealt(7, 3, 7)
  second = first.withdraw(0)
  expect second.panels
    == [[2, 1, 5], [5, 2, 3], [5, 6, 4], [3, 1, 6], [4, 1, 3], [1, 6, 2], [3, 2, 4]]
  expect pairs_by_count(second) == [9, 6] and second.balance is :impossible(_)
  expect second.method == :after_withdrawal(:triple_system)
  expect "{second.method}" == "a triple system, after a withdrawal"
  expect second.pair_count(0, 1) is none

  expect first.panels
    == [[0, 1, 5], [5, 2, 3], [5, 6, 4], [3, 0, 6], [4, 1, 3], [1, 6, 2], [0, 2, 4]]
  expect first.items.has(0) and first.pair_count(0, 1) == 1 and first.balance == :perfect(1)
}

test "another item can be withdrawn, but only one that's in the design" {
  design = dealt(7, 3, 7).withdraw(0).withdraw(6)
  expect design.panels
    == [[2, 1, 5], [5, 2, 3], [5, 1, 4], [3, 1, 5], [4, 1, 3], [1, 4, 2], [3, 2, 4]]
  expect design.items == [1, 2, 3, 4, 5] and design.method == :after_withdrawal(:triple_system)
  expect design.withdraw(each(0, 9)) fails :unknown_item
  expect "{Problem.unknown_item}" == "the item isn't in the design"
}

test "a withdrawal can make a design perfectly balanced" {
  before = dealt(5, 2, 6)
  expect before.panels == [[3, 2], [0, 4], [1, 4], [2, 0], [1, 3], [0, 1]]
  after = before.withdraw(4)
  expect after.panels == [[3, 2], [0, 3], [1, 2], [2, 0], [1, 3], [0, 1]]
  expect after.balance == :perfect(1)
}

test "enough items have to remain to fill a panel" {
  design = dealt(4, 3, 4).withdraw(3)
  expect design.panels.all(panel => panel.sorted() == [0, 1, 2]) and design.balance == :perfect(4)
  expect design.withdraw(2) fails :too_few_items
  expect design.withdraw(3) fails :unknown_item
}

test "the groups are found again" {
  before = dealt(7, 2, 3)
  expect before.panels == [[4, 0], [5, 1], [2, 6]]
  after = before.withdraw(0)
  expect after.panels == [[4, 3], [5, 1], [2, 6]]
  expect after.groups == [[1, 5], [2, 6], [3, 4]] and after.unconnected() == [2, 6, 3, 4]

  expect before.withdraw(3).panels == before.panels
  expect before.withdraw(3).groups == [[0, 4], [1, 5], [2, 6]]
}

test "a plane's stand-ins are all different" {
  before = dealt(57, 8, 57)
  after = before.withdraw(10)
  expect stand_ins(before, after, 10)
    == [(16, 1), (25, 0), (28, 2), (31, 4), (39, 3), (41, 6), (42, 9), (43, 5)]
  expect pairs_by_count(after) == [1_484, 56] and after.groups.size == 1
}

test "only the five panels that held one of 120 entries change" {
  before = dealt(120, 5, 120)
  after = before.withdraw(0)
  expect stand_ins(before, after, 0) == [(12, 2), (46, 4), (62, 5), (78, 9), (103, 7)]
  expect pairs_by_count(after) == [1_200]
}

test "the earliest item is the first that was given, whatever its value" {
  names: List<Text> = ["g", "f", "e", "d", "c", "b", "a"]
  design = deal(names, 3, 7).withdraw("g").withdraw("a")
  expect design.items == names[1..6]
  expect design.panels
    == dealt(7, 3, 7).withdraw(0).withdraw(6).panels.map(panel => panel.map(at => names[at]))
}
