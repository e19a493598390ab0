// Refuses bans that leave a single panel or a single item too little room.
import ../core/bans { Bans }
import ../core/shape { Problem, Shape }

pub fn check(shape: Shape, bans: Bans) fails Problem {
  for panel in 0..shape.panel_count {
    allowed = shape.item_count - bans.of_panel(panel).size
    if allowed < shape.panel_size { fail :restricted_panel(panel) }
  }

  for item, banned in bans.counts_by_item(shape) {
    if shape.panel_count - banned < shape.least_share() { fail :restricted_item(item) }
  }
}
