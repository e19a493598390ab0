// Turns the caller's items into positions, and a numbered design's positions back into items.
import ../conflicts/carrying { are_bans_of, naming_keeps_fairness }
import ../conflicts/terms { Conflict, is_fair, keeps_conflicts }
import ../core/naming { is_named, naming_keeps_balance, naming_keeps_counts, naming_keeps_groups }
import ../core/necessity { conditions_are_necessary }
import ../core/problem { Problem }
import ../core/rules {
  are_groups, cannot_be_balanced, has_no_repeats, is_balanced, is_in_any, meetings,
}
import ./numbered { Numbered }

pub fn positions_of<T: Key + Copy + Owned>(items: [T]) -> Map<T, Size> fails Problem {
  claim succeeds == has_no_repeats(items)
  claim if fails problem {
    problem is :repeated_item(at) and at < items.size and items[..at].has(items[at])
  }

  claim if succeeds {
    every at, item in items { result.get(item) == at }
  }

  claim if succeeds {
    every item, at in result { at < items.size and items[at] == item }
  }

  var positions = Map<T, Size>()
  for at, item in items {
    invariant every key, i in positions { i < at and items[i] == key }

    if positions.has(item) { fail :repeated_item(at) }
    positions[item] = at
  }

  positions
}

// Replaces each position with the item that's there.
pub fn named<T: Key + Copy + Owned>(lists: [List<Size>], items: [T]) -> List<List<T>> {
  claim is_named(lists, items, result)

  lists.map(list => list.map(at => items[at]))
}

// All that's proved of a numbered design still holds once its panels and groups are named.
pub proof fn naming_keeps_design<T: Key + Owned>(
  numbered: Numbered,
  items: [T],
  conflicts: [Conflict<T>],
  panels: [List<T>],
  groups: [List<T>],
) {
  spec shape = numbered.dealing.shape
  spec layout = numbered.dealing.layout

  require has_no_repeats(items), items.size == shape.item_count
  require are_bans_of(numbered.dealing.bans, items, conflicts)
  require is_named(layout, items, panels), is_named(numbered.groups, items, groups)

  claim is_fair(items, shape.panel_size, shape.panel_count, panels) by {
    naming_keeps_fairness(shape, layout, items, panels)
  }

  claim keeps_conflicts(conflicts, panels)

  claim every low: Size, high: Size {
    if low < high {
      numbered.tally.get(low, high)
        == if high < items.size { meetings(panels, items[low], items[high]) } else { 0 }
    }
  } by {
    naming_keeps_counts(layout, items, panels)
  }

  claim groups.size >= 1
      and are_groups(panels, groups)
      and (every item: T { is_in_any(groups, item) == items.has(item) }) by {
    naming_keeps_groups(layout, numbered.groups, items, panels, groups)
  }

  claim every count: Int {
    (numbered.balance == :perfect(count)) == is_balanced(items, panels, count)
  } by {
    naming_keeps_balance(layout, items, panels, count)
  }

  claim if numbered.balance is :impossible(_) {
    cannot_be_balanced(items, shape.panel_size, shape.panel_count)
  } by {
    conditions_are_necessary(items, shape.panel_size, shape.panel_count)
  }
}
