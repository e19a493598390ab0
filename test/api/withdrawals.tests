// Withdrawing an item, as a caller sees it.
import panels { Design, Problem, deal }
import random
import ../../core/bans { Ban }
import ../../core/shape { Shape }
import ../support/contests { dealt }
import ../support/model { Small }
import ../support/reports { expect_true_report, positions_in }

// Each panel that held the item, with the item that's now in its seat. No other seat has changed.
fn stand_ins(before: Design<Size>, after: Design<Size>, gone: Size) -> List<(Int, Size)> {
  expect model.other_changes(before.panels, after.panels, gone) == 0
  var found = List<(Int, Size)>()
  for panel, held in before.panels {
    if held.find(gone) is some(place) { found.push((panel, after.panels[panel][place])) }
  }

  found
}

// How many pairs meet once, twice and so on, up to the most that any do.
fn pairs_by_count(design: Design<Size>) -> List<Int> {
  var totals = List<Int>()
  for pair in design.pairs() {
    totals.grow_to(pair.count, 0)
    totals[pair.count - 1] += 1
  }

  totals
}

test "a withdrawal gives a new design, and leaves the old one as it was" {
  first = dealt(Shape(7, 3, 7))
  second = first.withdraw(0)
  expect second.panels
    == [[2, 1, 5], [5, 2, 3], [5, 6, 4], [3, 1, 6], [4, 1, 3], [1, 6, 2], [3, 2, 4]]
  expect pairs_by_count(second) == [9, 6] and second.balance is :impossible(_)
  expect second.method == :after_withdrawal(:triple_system)
  expect "{second.method}" == "a triple system, after a withdrawal"
  expect second.pair_count(0, 1) is none

  expect first.panels
    == [[0, 1, 5], [5, 2, 3], [5, 6, 4], [3, 0, 6], [4, 1, 3], [1, 6, 2], [0, 2, 4]]
  expect first.items.has(0) and first.pair_count(0, 1) == 1 and first.balance == :perfect(1)
}

test "another item can be withdrawn, but only one that's in the design" {
  design = dealt(Shape(7, 3, 7)).withdraw(0).withdraw(6)
  expect design.panels
    == [[2, 1, 5], [5, 2, 3], [5, 1, 4], [3, 1, 5], [4, 1, 3], [1, 4, 2], [3, 2, 4]]
  expect design.items == [1, 2, 3, 4, 5] and design.method == :after_withdrawal(:triple_system)
  expect design.withdraw(each(0, 9)) fails :unknown_item
  expect "{Problem.unknown_item}" == "the item isn't in the design"
}

test "a withdrawal can make a design perfectly balanced" {
  before = dealt(Shape(5, 2, 6))
  expect before.panels == [[3, 2], [0, 4], [1, 4], [2, 0], [1, 3], [0, 1]]
  after = before.withdraw(4)
  expect after.panels == [[3, 2], [0, 3], [1, 2], [2, 0], [1, 3], [0, 1]]
  expect after.balance == :perfect(1)
}

test "enough items have to remain to fill a panel" {
  design = dealt(Shape(4, 3, 4)).withdraw(3)
  expect design.panels.all(panel => panel.sorted() == [0, 1, 2]) and design.balance == :perfect(4)
  expect design.withdraw(2) fails :too_few_items
  expect design.withdraw(3) fails :unknown_item
}

test "the groups are found again" {
  before = dealt(Shape(7, 2, 3))
  expect before.panels == [[4, 0], [5, 1], [2, 6]]
  after = before.withdraw(0)
  expect after.panels == [[4, 3], [5, 1], [2, 6]]
  expect after.groups == [[1, 5], [2, 6], [3, 4]] and after.unconnected() == [2, 6, 3, 4]

  expect before.withdraw(3).panels == before.panels
  expect before.withdraw(3).groups == [[0, 4], [1, 5], [2, 6]]
}

test "other stand-ins are chosen if the first choices would split the only group" {
  before = dealt(Shape(7, 2, 6), each(List<Ban>(), [Ban { panel: 1, item: 3 }]))
  expect before.panels == [[4, 0], [5, 1], [2, 6], [3, 4], [3, 5], [6, 0]]
  after = before.withdraw(0)
  expect stand_ins(before, after, 0) == [(0, 2), (5, 1)] and after.groups.size == 1
}

test "but no other seat changes for the sake of a group" {
  before = dealt(Shape(7, 2, 6), [Ban { panel: 0, item: 2 }])
  expect before.panels == dealt(Shape(7, 2, 6)).panels
  after = before.withdraw(0)
  expect stand_ins(before, after, 0) == [(0, 1), (5, 2)] and after.unconnected() == [2, 6]
}

test "120 entries stay one group, and only one of them needs other stand-ins for that" {
  before = dealt(Shape(120, 5, 30))
  after = before.withdraw(30)
  expect stand_ins(before, after, 30) == [(14, 1), (27, 0)]
  expect after.unconnected().is_empty()
  for gone in before.items.filter(item => item != 30) {
    rest = before.items.filter(item => item != gone)
    expect model.with_stand_ins(rest, before.panels, gone, []) == before.withdraw(gone).panels
  }
}

test "a plane's stand-ins are all different" {
  before = dealt(Shape(57, 8, 57))
  after = before.withdraw(10)
  expect stand_ins(before, after, 10)
    == [(16, 1), (25, 0), (28, 2), (31, 4), (39, 3), (41, 6), (42, 9), (43, 5)]
  expect pairs_by_count(after) == [1_484, 56] and after.groups.size == 1
}

test "only the five panels that held one of 120 entries change" {
  before = dealt(Shape(120, 5, 120))
  after = before.withdraw(0)
  expect stand_ins(before, after, 0) == [(12, 2), (46, 4), (62, 5), (78, 9), (103, 7)]
  expect pairs_by_count(after) == [1_200]
}

test "the earliest item is the first that was given, whatever its value" {
  names: List<Text> = ["g", "f", "e", "d", "c", "b", "a"]
  design = deal(names, 3, 7).withdraw("g").withdraw("a")
  expect design.items == names[1..6]
  expect design.panels
    == dealt(Shape(7, 3, 7)).withdraw(0).withdraw(6).panels.map(panel => panel.map(at => names[at]))
}

test "a stand-in has no conflict with its panel, in a later withdrawal too" {
  // Without these, the first panel gets item 2 and the third gets item 1.
  design = dealt(Shape(7, 3, 7), [Ban { panel: 0, item: 2 }, Ban { panel: 2, item: 1 }])
  expect design.panels == dealt(Shape(7, 3, 7)).panels
  expect design.withdraw(0).panels[0] == [3, 1, 5]
  expect not design.withdraw(0).withdraw(6).panels[2].has(1)
}

test "a refusal names an item by its position in the design that it's still in" {
  // Item 3 may have one seat, which is its share among four items but not among three.
  design = dealt(Shape(4, 2, 3), [Ban { panel: 0, item: 3 }, Ban { panel: 1, item: 3 }])
  expect design.withdraw(each(0, 1, 2)) fails :restricted_item(3)
  expect design.withdraw(3).balance == :perfect(1)
}

test "withdrawals follow the model wherever it's fair and splits nothing, until none can be made" (
  small: Small,
  seed: Int,
) {
  expect_true_withdrawals(small.shape(), seed)
}

// These are the likeliest to have unfair stand-ins, or to become perfectly balanced.
test "so do withdrawals from each design of a few items" {
  items = each(2..=8)
  for size in 2..=items {
    for count in 1..=21 { expect_true_withdrawals(Shape(items, size, count), count) }
  }
}

// With hardly a seat to spare, many an item is the only link between parts of its design.
test "one group stays one, whichever item goes, unless the conflicts leave no stand-ins for that" {
  (size, count, spare) = (each(2..=4), each(2..=9), each(0..=3))
  shape = Shape(count * (size - 1) + 1 - spare, size, count) catch _ { return }
  for seed in 0..8 {
    var rng = random.new(seed)
    original = dealt(shape, [], seed, 0).panels
    for round in 0..4 {
      listed = if round == 0 { [] } else { model.draw_bans_kept_by(shape, original, edit rng) }
      before = dealt(shape, listed, seed, 0)
      if before.items.size == size { return }
      for gone in before.items {
        after = checked_withdrawal(before, gone, listed) else continue
        if before.groups.size == 1 and after.groups.size > 1 {
          expect not model.can_stay_connected(after.items, before.panels, gone, listed)
        }
      }
    }
  }
}

fn expect_true_withdrawals(whole: Shape, seed: Int) {
  var rng = random.new(seed)
  for listed in [List<Ban>(), model.draw_bans(whole, edit rng), model.draw_bans(whole, edit rng)] {
    first = dealt(whole, listed, seed, 0) catch _ { continue }
    var design = first
    while design.items.size > whole.panel_size {
      gone = design.items[rng.below(design.items.size)]
      design = checked_withdrawal(design, gone, listed) else break
      expect design.method == :after_withdrawal(first.method)
      expect design.withdraw(gone) fails :unknown_item
    }

    if design.items.size == whole.panel_size {
      expect design.withdraw(design.items[0]) fails :too_few_items
    }
  }
}

// None if it's refused. The model knows the items by their positions among those that remain.
fn checked_withdrawal(before: Design<Size>, gone: Size, listed: [Ban]) -> Design<Size>? {
  items = before.items.filter(item => item != gone)
  shape = Shape(items.size, before.panels[0].size, before.panels.size)
  bans = listed.filter_map(ban => items.find(ban.item).map(item => Ban { ..ban, item }))
  after = before.withdraw(gone) catch problem {
    expect not model.can_be_kept(shape, bans)
    match problem {
      :restricted_panel(panel) =>
        expect items.size - bans.count(ban => ban.panel == panel) < shape.panel_size
      :restricted_item(at) => expect shape.panel_count
          - listed.count(ban => ban.item == before.items[at])
        < shape.least_share()
      :under_shares(named) => expect model.is_true_of_shares(
        :under_shares(positions_in(items, named.map(at => before.items[at]))),
        shape,
        bans,
      )
      :over_shares(named) => expect model.is_true_of_shares(
        :over_shares(positions_in(items, named.map(at => before.items[at]))),
        shape,
        bans,
      )
      else => fail problem
    }

    return none
  }

  expect after.items == items and items.all(item => after.pair_count(item, gone) is none)
  expect_true_report(after, shape, listed)

  by_rule = model.with_stand_ins(items, before.panels, gone, listed)
    else panic("a panel allows no stand-in")
  numbered = by_rule.map(panel => positions_in(items, panel))
  is_rescued = before.groups.size == 1
    and model.groups(items.size, numbered).size > 1
    and after.groups.size == 1
  if model.is_fair(shape, numbered) {
    expect model.other_changes(before.panels, after.panels, gone) == 0
    expect is_rescued or after.panels == by_rule
  }

  if listed.is_empty() and before.groups.size == 1 { expect after.groups.size == 1 }
  after
}
