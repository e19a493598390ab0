// Conflicts, and the terms that the public claims use for them. These speak of the caller's items,
// while reasons.stet says the same of bans, which know only the items' positions.
import ../core/problem { Problem }
import ../core/rules { appearances, is_design, is_set_of_items }

// The panel at this position, counting from 0, mustn't hold this item.
pub data Conflict<T: Owned> { panel: Int, item: T }

pub spec fn is_barred<T: Key + Owned>(conflicts: [Conflict<T>], panel: Int, item: T) -> Bool {
  any conflict in conflicts { conflict.panel == panel and conflict.item == item }
}

pub spec fn keeps_conflicts<T: Key + Owned>(conflicts: [Conflict<T>], panels: [List<T>]) -> Bool {
  every conflict in conflicts {
    if 0 <= conflict.panel < panels.size { not panels[conflict.panel].has(conflict.item) }
  }
}

pub spec fn is_known<T: Key + Owned>(conflict: Conflict<T>, items: [T], panel_count: Int) -> Bool {
  0 <= conflict.panel < panel_count and items.has(conflict.item)
}

// In the rest, there are b panels of k.

pub spec fn is_fair<T: Key>(items: [T], k: Int, b: Int, panels: [List<T>]) -> Bool {
  is_design(items, k, b, panels) and every x in items {
    every y in items { appearances(panels, x) <= appearances(panels, y) + 1 }
  }
}

pub spec fn cannot_be_kept<T: Key + Owned>(
  items: [T],
  k: Int,
  b: Int,
  conflicts: [Conflict<T>],
) -> Bool {
  opaque

  every panels: List<List<T>> {
    not (is_fair(items, k, b, panels) and keeps_conflicts(conflicts, panels))
  }
}

pub spec fn is_restricted_panel<T: Key + Owned>(
  items: [T],
  k: Int,
  conflicts: [Conflict<T>],
  panel: Int,
) -> Bool {
  items.count(item => not is_barred(conflicts, panel, item)) < k
}

pub spec fn is_restricted_item<T: Key + Owned>(
  items: [T],
  k: Int,
  b: Int,
  conflicts: [Conflict<T>],
  at: Int,
) -> Bool {
  0 <= at < items.size
    and range_list(0, b).count(panel => not is_barred(conflicts, panel, items[at]))
      < k * b / items.size
}

pub spec fn seat_total_at<T: Key>(items: [T], positions: [Size], panels: [List<T>]) -> Int {
  positions.sum(at => if at < items.size { appearances(panels, items[at]) } else { 0 })
}

// What the problem says is true, and no panel or item that would be named before it has too little
// room.
pub spec fn is_first_reason<T: Key + Owned>(
  problem: Problem,
  items: [T],
  k: Int,
  b: Int,
  conflicts: [Conflict<T>],
) -> Bool {
  opaque

  v = items.size
  (earlier_panels, earlier_items) = match problem {
    :restricted_panel(panel) => (Int(panel), 0)
    :restricted_item(at) => (b, Int(at))
    else => (b, v)
  }

  v >= 1
    and (every panel in 0..earlier_panels { not is_restricted_panel(items, k, conflicts, panel) })
    and (every at in 0..earlier_items { not is_restricted_item(items, k, b, conflicts, at) })
    and match problem {
      :restricted_panel(panel) => panel < b and is_restricted_panel(items, k, conflicts, panel)
      :restricted_item(at) => is_restricted_item(items, k, b, conflicts, at)
      :under_shares(positions) => is_set_of_items(positions, v) and every panels: List<List<T>> {
        if is_design(items, k, b, panels) and keeps_conflicts(conflicts, panels) {
          seat_total_at(items, positions, panels) < positions.size * (k * b / v)
        }
      }
      :over_shares(positions) => is_set_of_items(positions, v) and every panels: List<List<T>> {
        if is_design(items, k, b, panels) and keeps_conflicts(conflicts, panels) {
          seat_total_at(items, positions, panels) > positions.size * (k * b).ceil_div(v)
        }
      }
      else => false
    }
}

// The two problems say the same of the same items, though each has its own list of them.
pub spec fn is_same_problem<T: Key>(a: Problem, a_items: [T], b: Problem, b_items: [T]) -> Bool {
  match (a, b) {
    (:restricted_panel(x), :restricted_panel(y)) => x == y
    (:restricted_item(x), :restricted_item(y)) => is_same_item(x, a_items, y, b_items)
    (:under_shares(xs), :under_shares(ys)) | (:over_shares(xs), :over_shares(ys)) => xs.size
        == ys.size
      and every at, x in xs { is_same_item(x, a_items, ys[at], b_items) }
    else => false
  }
}

spec fn is_same_item<T: Key>(a: Size, a_items: [T], b: Size, b_items: [T]) -> Bool {
  a < a_items.size and b < b_items.size and a_items[a] == b_items[b]
}
