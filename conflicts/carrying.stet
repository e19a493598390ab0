// Carries what's proved about bans over to the caller's conflicts. None of this is compiled.
import ../core/bans { Bans }
import ../core/naming { is_named, naming_keeps_counts }
import ../core/problem { Problem }
import ../core/rules { has_even_appearances, has_no_repeats, has_shape, is_design }
import ../core/shape { Shape }
import ./reasons { allowed_items, allowed_panels, is_reason, rules_out_fairness, seat_total }
import ./terms {
  Conflict, cannot_be_kept, is_barred, is_fair, is_first_reason, is_restricted_item,
  is_restricted_panel, keeps_conflicts, seat_total_at,
}

pub spec fn are_bans_of<T: Key + Owned>(bans: Bans, items: [T], conflicts: [Conflict<T>]) -> Bool {
  every panel: Size, at: Size {
    at >= items.size or bans.forbids(panel, at) == is_barred(conflicts, panel, items[at])
  }
}

pub proof fn naming_keeps_bans<T: Key + Owned>(
  bans: Bans,
  layout: [List<Size>],
  items: [T],
  conflicts: [Conflict<T>],
  panels: [List<T>],
) {
  require are_bans_of(bans, items, conflicts),
    is_named(layout, items, panels),
    layout.size <= 1 << 32
  claim bans.hold_in(layout) == keeps_conflicts(conflicts, panels)
}

pub proof fn naming_keeps_fairness<T: Key>(
  shape: Shape,
  layout: [List<Size>],
  items: [T],
  panels: [List<T>],
) {
  require has_no_repeats(items), items.size == shape.item_count, is_named(layout, items, panels)
  require has_shape(shape, layout), has_even_appearances(shape.item_count, layout)
  claim is_fair(items, shape.panel_size, shape.panel_count, panels)

  naming_keeps_counts(layout, items, panels)
}

pub proof fn naming_keeps_reason<T: Key + Owned>(
  problem: Problem,
  shape: Shape,
  bans: Bans,
  items: [T],
  conflicts: [Conflict<T>],
) {
  spec k = shape.panel_size
  spec b = shape.panel_count

  require has_no_repeats(items), items.size == shape.item_count
  require are_bans_of(bans, items, conflicts), is_reason(problem, shape, bans)
  require (problem is :restricted_panel(_) | :restricted_item(_)) or reasons.has_room(shape, bans)

  claim is_first_reason(problem, items, k, b, conflicts) and cannot_be_kept(items, k, b, conflicts)

  prove every panel in 0..b {
    is_restricted_panel(items, k, conflicts, panel) == (allowed_items(shape, bans, panel) < k)
  }

  prove every at in 0..items.size {
    is_restricted_item(items, k, b, conflicts, at)
      == (allowed_panels(shape, bans, Size(at)) < shape.least_share())
  }

  positions: [Size] = match problem {
    :under_shares(named) | :over_shares(named) => named
    else => []
  }

  prove every panels: List<List<T>> {
    if is_design(items, k, b, panels) and keeps_conflicts(conflicts, panels) {
      not is_fair(items, k, b, panels)
        and (problem is not :under_shares(_)
          or seat_total_at(items, positions, panels) < positions.size * shape.least_share())
        and (problem is not :over_shares(_)
          or seat_total_at(items, positions, panels) > positions.size * shape.greatest_share())
    }
  } by {
    layout = numbered(items, panels)
    naming_keeps_bans(bans, layout, items, conflicts, panels)
    naming_keeps_counts(layout, items, panels)
    rules_out_fairness(problem, shape, bans, layout)
    prove seat_total_at(items, positions, panels) == seat_total(layout, positions)
  }
}

spec fn numbered<T: Key>(items: [T], panels: [List<T>]) -> [List<Size>] {
  panels.map(panel => panel.map(item => Size.of(items.find(item) else 0) else 0))
}
