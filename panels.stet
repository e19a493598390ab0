// Deals items into small panels, so that items appear equally often and pairs meet evenly.

pub module

import ./conflicts/carrying { are_bans_of, naming_keeps_reason }
import ./conflicts/request { Request }
import ./conflicts/terms {
  cannot_be_kept, is_fair, is_first_reason, is_known, is_same_problem, keeps_conflicts,
}
import ./core/audit
import ./core/chains
import ./core/counting { is_true_of }
import ./core/method
import ./core/naming { is_named }
import ./core/necessity { conditions_are_necessary, meets_conditions }
import ./core/numbering
import ./core/problem
import ./core/rules {
  are_connected, are_groups, cannot_be_balanced, has_no_repeats, is_balanced, is_in_any, meetings,
}
import ./core/shape { Shape }
import ./core/tally { Tally }
import ./design/names { named, naming_keeps_design, positions_of }
import ./design/numbered { Numbered }
import ./search/greedy
import ./search/swaps { usual_effort }

pub type Problem = problem.Problem
pub type Obstacle = counting.Obstacle
pub type Balance = audit.Balance
pub type Method = method.Method

pub type Design<T: Key + Copy + Owned> {
  pub readonly items: List<T>,
  pub readonly panels: List<List<T>>,
  pub readonly balance: Balance,
  pub readonly method: Method,

  // The items, split by which of them chains of comparisons connect. The largest group is first.
  pub readonly groups: List<List<T>>,
  positions: Map<T, Size>,
  numbered: Numbered,

  // The conflicts that it was dealt with. The code only needs them as the dealing's bans.
  conflicts: ProofOnly<List<Conflict<T>>>,
}
  // The private fields and the groups always agree with the items and the panels.
  claim every at, item in @items { @positions.get(item) == at }
  claim every item, at in @positions { at < @items.size and @items[at] == item }
  claim every low: Size, high: Size {
    if low < high {
      @numbered.tally.get(low, high)
        == if high < @items.size { meetings(@panels, @items[low], @items[high]) } else { 0 }
    }
  }
  claim @groups.size >= 1 and are_groups(@panels, @groups)
  claim every item: T { is_in_any(@groups, item) == @items.has(item) }
  claim @items.size == @numbered.dealing.shape.item_count
    and is_named(@numbered.dealing.layout, @items, @panels)
  claim are_bans_of(@numbered.dealing.bans, @items, @conflicts)

// Two items, in the order that they were given, and the number of panels that they share.
pub data Pair<T: Owned> { first: T, second: T, count: Int }

// The panel at this position, counting from 0, mustn't hold this item.
pub type Conflict<T: Owned> = terms.Conflict<T>

// Deals the items, which have to be distinct, into panels. No panel repeats an item, and the items'
// appearances differ by at most one. The same arguments always give the same design.
//
// `effort` is how long to search, as a percentage of the usual, so its default is 100. At 0, no
// swaps are tried for balance.
//
// No panel holds an item that it has a conflict with. The design is the one that would be dealt
// without them if that keeps them, or else its panels in another order if any does, or else it's
// adjusted.
pub fn deal<T: Key + Copy + Owned>(
  items: [T],
  panel_size: Int,
  panel_count: Int,
  seed: Int = 0,
  effort: u32 = usual_effort,
  conflicts: [Conflict<T>] = [],
) -> Design<T> fails Problem {
  spec is_sound = 2 <= panel_size <= items.size <= 1 << 32
    and 1 <= panel_count
    and panel_size * panel_count <= 1 << 32
    and has_no_repeats(items)

  claim if conflicts.is_empty() { succeeds == is_sound }
  claim if succeeds {
    is_sound and every conflict in conflicts { is_known(conflict, items, panel_count) }
  }

  claim never fails :unknown_item
  claim if fails :panel_too_small { panel_size < 2 }
  claim if fails :too_few_items { items.size < panel_size }
  claim if fails :no_panels { panel_count < 1 }
  claim if fails :too_large { max(items.size, panel_size * panel_count) > 1 << 32 }
  claim if fails :repeated_item(at) { at < items.size and items[..at].has(items[at]) }

  claim if fails :unknown_conflict(at) {
    is_sound
      and at < conflicts.size
      and not is_known(conflicts[at], items, panel_count)
      and every earlier in 0..at { is_known(conflicts[earlier], items, panel_count) }
  }

  // Conflicts are refused only if no fair dealing keeps them, and for a reason that's true.
  claim if fails problem {
    if problem is :restricted_panel(_) | :restricted_item(_) | :under_shares(_) | :over_shares(_) {
      is_sound
        and (every conflict in conflicts { is_known(conflict, items, panel_count) })
        and cannot_be_kept(items, panel_size, panel_count, conflicts)
        and is_first_reason(problem, items, panel_size, panel_count, conflicts)
    }
  }

  claim if succeeds {
    keeps_conflicts(conflicts, result.panels) and result.conflicts == conflicts
  }

  claim if succeeds {
    result.items == items and is_fair(items, panel_size, panel_count, result.panels)
  }

  claim if succeeds {
    every a in items {
      every b in items {
        a == b or result.pair_count(a, b) == meetings(result.panels, a, b)
      }
    }
  }

  claim if succeeds {
    every count: Int {
      (result.balance == :perfect(count)) == is_balanced(items, result.panels, count)
    }
  }

  claim if succeeds and result.balance is :impossible(_) {
    cannot_be_balanced(items, panel_size, panel_count)
  }

  claim if succeeds and result.balance is :impossible(obstacle) {
    is_true_of(obstacle, items.size, panel_size, panel_count)
  }

  claim if succeeds and result.balance is :not_found {
    meets_conditions(items.size, panel_size, panel_count)
  }

  // `Field.of_order` trusts a theorem, which is tested. The rest add up counts and scores, which
  // aren't proved to stay in range.
  claim never panics except [
    field.Field.of_order,
    Tally.add,
    greedy.meetings_with,
    swaps.Search.unevenness,
    swaps.improve,
    swaps.penalty,
    swaps.added_penalty,
    swaps.Search.change_for,
    swaps.Search.change_from_swap,
  ]

  claim terminates

  shape = Shape(items.size, panel_size, panel_count)
  positions = positions_of(items)
  request = Request(shape, conflicts.map(each => (each.panel, positions.get(each.item))))
  spec bans = request.bans
  prove are_bans_of(bans, items, conflicts)
  numbered = Numbered.deal(request, seed, effort) catch problem {
    proof naming_keeps_reason(problem, shape, bans, items, conflicts)
    fail problem
  }

  panels = named(numbered.dealing.layout, items)
  groups = named(numbered.groups, items)
  proof naming_keeps_design(numbered, items, conflicts, panels, groups)
  (balance, method) = (numbered.balance, numbered.method)
  Design {
    items,
    panels,
    balance,
    method,
    groups,
    positions,
    numbered,
    conflicts: proof_only(conflicts),
  }
}

// Returns the design without this item. Each panel that held it gets a stand-in in the same seat:
// the item with the fewest appearances, then the fewest meetings with the rest of the panel, and
// then the earliest. Conflicts are still kept, and appearances still differ by at most one. Other
// seats change only if no choice of stand-ins would do that.
//
// If those stand-ins would split a design that's one group, others are chosen that don't. With
// conflicts there may be none, or none may be found.
pub fn Design.withdraw(self, item: T) -> Design<T> fails Problem {
  spec rest = @items.filter(other => other != item)
  spec panel_size = @panels[0].size
  spec panel_count = @panels.size

  claim (fails :unknown_item) == not @items.has(item)
  claim (fails :too_few_items) == (@items.has(item) and rest.size < panel_size)

  // Otherwise it's refused only if no fair dealing keeps the conflicts, and for a reason that's
  // true.
  claim if fails problem {
    (problem is :unknown_item | :too_few_items)
      or (not @conflicts.is_empty()
        and cannot_be_kept(rest, panel_size, panel_count, @conflicts)
        and any reason: Problem {
          is_first_reason(reason, rest, panel_size, panel_count, @conflicts)
            and is_same_problem(reason, rest, problem, @items)
        })
  }

  // With the type's claims, this keeps the item out of the pairs and the groups too.
  claim if succeeds {
    result.items == rest and is_fair(rest, panel_size, panel_count, result.panels)
  }

  claim if succeeds {
    not is_in_any(result.panels, item) and not is_in_any(result.groups, item)
  }

  claim if succeeds {
    result.conflicts == @conflicts and keeps_conflicts(@conflicts, result.panels)
  }

  claim if succeeds {
    every count: Int {
      (result.balance == :perfect(count)) == is_balanced(rest, result.panels, count)
    }
  }

  claim if succeeds and result.balance is :impossible(obstacle) {
    cannot_be_balanced(rest, panel_size, panel_count)
      and is_true_of(obstacle, rest.size, panel_size, panel_count)
  }

  claim if succeeds and result.balance is :not_found {
    meets_conditions(rest.size, panel_size, panel_count)
  }

  claim never panics except [Tally.add, greedy.meetings_with]
  claim terminates

  gone = @positions.get(item) else fail :unknown_item
  items = @items.filter(other => other != item)
  spec bans = @numbered.dealing.bans.without(gone)
  prove panel_size == @numbered.dealing.shape.panel_size
    and panel_count == @numbered.dealing.shape.panel_count
  proof numbering.one_is_left_out(@items, gone, items)
  prove are_bans_of(bans, items, @conflicts)
  numbered = @numbered.without(gone) catch problem {
    prove problem is :too_few_items
        or (is_first_reason(problem, items, panel_size, panel_count, @conflicts)
          and cannot_be_kept(items, panel_size, panel_count, @conflicts)) by {
      if problem is not :too_few_items {
        naming_keeps_reason(
          problem,
          Shape { ..@numbered.dealing.shape, item_count: items.size },
          bans,
          items,
          @conflicts,
        )
      }
    }

    refusal = numbering.with_old_positions(problem, gone)
    prove problem is :too_few_items or is_same_problem(problem, items, refusal, @items)
    fail refusal
  }

  positions = positions_of(items)
  panels = named(numbered.dealing.layout, items)
  groups = named(numbered.groups, items)
  proof naming_keeps_design(numbered, items, @conflicts, panels, groups)
  (balance, method) = (numbered.balance, numbered.method)
  Design { items, panels, balance, method, groups, positions, numbered, conflicts: @conflicts }
}

// How many panels two items share. It's none unless they're two different items of this design.
pub fn Design.pair_count(self, a: T, b: T) -> Int? {
  claim (result is not none) == (a != b and @items.has(a) and @items.has(b))
  claim if result is some(count) { count == meetings(@panels, a, b) }
  claim never panics
  claim terminates

  first = try @positions.get(a)
  second = try @positions.get(b)
  if first == second { none } else { @numbered.tally.get(first, second) }
}

// Lists the pairs that share a panel, in the items' order. Every other pair's count is zero.
pub fn Design.pairs(self) -> List<Pair<T>> {
  claim every pair in result {
    @is_before(pair.first, pair.second)
      and pair.count > 0
      and pair.count == meetings(@panels, pair.first, pair.second)
  }

  // No pair that has met is left out.
  claim every b in 0..@items.size {
    every a in 0..b {
      if meetings(@panels, @items[a], @items[b]) > 0 {
        any pair in result { pair.first == @items[a] and pair.second == @items[b] }
      }
    }
  }

  // The order is strict, so no pair is listed twice.
  claim every j in 0..result.size {
    every i in 0..j {
      @is_before(result[i].first, result[j].first)
        or (result[i].first == result[j].first and @is_before(result[i].second, result[j].second))
    }
  }

  claim never panics
  claim terminates

  @numbered.tally.met_pairs()
    .map(((low, high, count)) => Pair { first: @items[low], second: @items[high], count })
}

// Both are items of the design, and `a` was given first.
spec fn Design.is_before(self, a: T, b: T) -> Bool {
  any j in 0..@items.size {
    any i in 0..j { @items[i] == a and @items[j] == b }
  }
}

// The items that no chain of comparisons connects to the largest group.
pub fn Design.unconnected(self) -> List<T> {
  claim every item: T {
    every member in @groups[0] {
      result.has(item) == (@items.has(item) and not are_connected(@panels, member, item))
    }
  }

  claim has_no_repeats(result)
  claim never panics
  claim terminates

  proof chains.joined_groups(@groups[1..])
  @groups[1..].flat_map(group => group)
}

// Says why no design with these numbers can be perfectly balanced, without dealing any panels. None
// means that the counting conditions are met, which doesn't promise that such a design exists.
pub fn find_obstacle(item_count: Int, panel_size: Int, panel_count: Int) -> Obstacle?
    fails Problem {
  claim succeeds
    == (2 <= panel_size <= item_count <= 1 << 32
      and 1 <= panel_count
      and panel_size * panel_count <= 1 << 32)

  claim if fails :panel_too_small { panel_size < 2 }
  claim if fails :too_few_items { item_count < panel_size }
  claim if fails :no_panels { panel_count < 1 }
  claim if fails :too_large { max(item_count, panel_size * panel_count) > 1 << 32 }
  claim if fails problem {
    problem is :panel_too_small | :too_few_items | :no_panels | :too_large
  }

  claim if succeeds and result is some(obstacle) {
    is_true_of(obstacle, item_count, panel_size, panel_count)
  }

  claim if succeeds {
    (result is none) == meets_conditions(item_count, panel_size, panel_count)
  }

  claim if succeeds and result is not none {
    every items: List<Int> {
      if items.size == item_count and has_no_repeats(items) {
        cannot_be_balanced(items, panel_size, panel_count)
      }
    }
  }

  claim never panics
  claim terminates

  shape = Shape(item_count, panel_size, panel_count)
  prove every items: List<Int> {
    if items.size == item_count and has_no_repeats(items) {
      meets_conditions(item_count, panel_size, panel_count)
        or cannot_be_balanced(items, panel_size, panel_count)
    }
  } by {
    if items.size == item_count and has_no_repeats(items) {
      conditions_are_necessary(items, panel_size, panel_count)
    }
  }

  counting.find_obstacle(shape)
}
