// Checks the conflicts of a request once, so that the other modules can rely on them.
import ../core/bans { Ban, Bans }
import ../core/shape { Problem, Shape }

pub type Request { pub readonly shape: Shape, pub readonly bans: Bans }

// Each conflict is a panel's position and an item's, which is none if there's no such item.
pub fn Request.new(shape: Shape, conflicts: [(Int, Size?)]) -> Request fails Problem {
  bans = bans_of(shape, conflicts)
  check_room(shape, bans)
  Request { shape, bans }
}

fn bans_of(shape: Shape, conflicts: [(Int, Size?)]) -> Bans fails Problem {
  var listed = List<Ban>()
  for at, (panel, position) in conflicts {
    item = position else fail :unknown_conflict(at)
    if not (0 <= panel < shape.panel_count and item < shape.item_count) {
      fail :unknown_conflict(at)
    }

    listed.push(Ban { panel, item })
  }

  Bans(listed)
}

// Refuses bans that leave a single panel or a single item too little room.
pub fn check_room(shape: Shape, bans: Bans) fails Problem {
  for panel in 0..shape.panel_count {
    allowed = shape.item_count - bans.of_panel(panel).size
    if allowed < shape.panel_size { fail :restricted_panel(panel) }
  }

  for item, banned in bans.counts_by_item(shape) {
    if shape.panel_count - banned < shape.least_share() { fail :restricted_item(item) }
  }
}
