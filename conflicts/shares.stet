// Brings every item to its share of the seats, or finds the items that keep any dealing from it.
import ../core/bans { Bans }
import ../core/shape { Problem }
import ./relay { Rota }
import ./seating { Seating }

// The panels have to keep the bans, and still will.
pub fn even_out(edit seating: Seating, bans: Bans, edit rota: Rota) fails Problem {
  shape = seating.shape
  over = level(edit seating, shape.greatest_share(), bans, edit rota).map(cut_off => {
    members = Set.of(cut_off)
    shape.items().filter(item => not members.has(item))
  })

  // One set is often just the rest of the items, and the smaller says more about what to loosen.
  if level(edit seating, shape.least_share(), bans, edit rota) is some(under) {
    if over is some(items) and items.size < under.size { fail :over_shares(items) }
    fail :under_shares(under)
  }

  if over is some(items) { fail :over_shares(items) }
}

// Moves seats for as long as one item has more than the limit and another has fewer. If it gets
// stuck, it returns the items that are cut off.
fn level(edit seating: Seating, limit: Int, bans: Bans, edit rota: Rota) -> List<Size>? {
  while seating.turns.any(turns => turns > limit) and seating.turns.any(turns => turns < limit) {
    if relay.move_seat(edit seating, limit, bans, edit rota) is :cut_off(items) { return items }
  }

  none
}
