// Checks the conflicts of a request once, so that the other modules can rely on them.
import ../core/bans { Ban, Bans }
import ../core/problem { Problem }
import ../core/shape { Shape }
import ./reasons { allowed_panels, has_room, is_reason, unbanned_are_allowed }

pub type Request { pub readonly shape: Shape, pub readonly bans: Bans }
  claim @bans.are_within(@shape)

// Each conflict is a panel's position and an item's, which is none if there's no such item.
pub fn Request.new(shape: Shape, conflicts: [(Int, Size?)]) -> Request fails Problem {
  claim succeeds == every conflict in conflicts { is_within(shape, conflict) }
  claim if fails problem {
    problem is :unknown_conflict(at)
      and at < conflicts.size
      and not is_within(shape, conflicts[at])
      and every earlier in 0..at { is_within(shape, conflicts[earlier]) }
  }

  claim if succeeds {
    result.shape == shape and every panel: Size, item: Size {
      result.bans.forbids(panel, item) == conflicts.has((panel, some(item)))
    }
  }

  var listed = List<Ban>()
  for at, (panel, position) in conflicts {
    item = position else fail :unknown_conflict(at)
    if not (0 <= panel < shape.panel_count and item < shape.item_count) {
      fail :unknown_conflict(at)
    }

    listed.push(Ban { panel, item })
  }

  Request { shape, bans: Bans(listed) }
}

pub spec fn is_within(shape: Shape, conflict: (Int, Size?)) -> Bool {
  0 <= conflict.0 < shape.panel_count and conflict.1 is some(item) and item < shape.item_count
}

// Refuses bans that leave a single panel or a single item too little room.
pub fn check_room(shape: Shape, bans: Bans) fails Problem {
  proved require bans.are_within(shape)
  claim if succeeds { has_room(shape, bans) }
  claim succeeds or any panel: Size, item: Size { bans.forbids(panel, item) }
  claim if fails problem {
    (problem is :restricted_panel(_) | :restricted_item(_)) and is_reason(problem, shape, bans)
  }

  for panel in 0..shape.panel_count {
    allowed = shape.item_count - bans.of_panel(panel).size
    proof unbanned_are_allowed(shape, bans, panel)
    if allowed < shape.panel_size { fail :restricted_panel(panel) }
  }

  for item, banned in bans.counts_by_item(shape) {
    prove shape.panel_count - banned == allowed_panels(shape, bans, item)
    if shape.panel_count - banned < shape.least_share() { fail :restricted_item(item) }
  }
}
