// Joins separate groups without breaking a ban. The swaps of search/links.stet may all be banned,
// so this gives one seat to an item of another group, and lets relays restore the shares.
import graph { UnionFind }
import random { Rng }
import ../core/bans { Bans }
import ../core/groups
import ../core/shape { Shape, run_of_items }
import ../core/tally { Layout }
import ../search/seats { Seat }
import ./relay { Rota }
import ./seating { Seating }
import ./shares

pub data Joined { layout: Layout, groups: List<List<Size>> }

// Tries to leave no more groups than the goal. A try is kept only if it leaves fewer groups.
pub fn join_groups(
  shape: Shape,
  take layout: Layout,
  bans: Bans,
  goal: Int,
  edit rng: Rng,
) -> Joined {
  var best = Joined.of(shape, layout), failures = 0
  while best.groups.size > goal and failures < patience(shape) {
    (seat, outsider) = best.draw_link(shape, bans, edit rng) else break
    var seating = Seating(shape, best.layout), rota = Rota(shape.panel_count, edit rng)
    seating.give(seat, outsider)

    // Otherwise the first relay would often just give the seat back.
    rota.end_with(seat.panel)
    shares.even_out(edit seating, bans, edit rota) catch _ {
      panic("a fair dealing keeps the bans")
    }

    tried = Joined.of(shape, seating.layout)
    if tried.groups.size < best.groups.size { (best, failures) = (tried, 0) } else { failures += 1 }
  }

  best
}

// How many tries in a row may fail. Each takes a few passes over the seats, so a large design gets
// fewer.
fn patience(shape: Shape) -> Int { (1_000_000 / shape.seat_count()).clamp(4, 32) }

fn Joined.of(shape: Shape, take layout: Layout) -> Joined {
  found = groups.find(shape.item_count, layout)
  Joined { layout, groups: found }
}

// Draws a seat that its group can spare, and an item of another group that may take it.
fn Joined.draw_link(self, shape: Shape, bans: Bans, edit rng: Rng) -> (Seat, Size)? {
  var group_of = List.filled(shape.item_count, Size(0))
  for at, group in @groups {
    for item in group { group_of[item] = at }
  }

  var closed = List<Size>(), open = List<Size>()
  for panel, items in @layout {
    ours = group_of[items[0]]
    outsiders = shape.item_count - @groups[ours].size
    is_open = bans.of_panel(panel).count(item => group_of[item] != ours) < outsiders
    if is_open { open.push(panel) } else { closed.push(panel) }
  }

  // The seat that closes a ring is the spare one, so the panels that allow an outsider go last.
  var sets = UnionFind(), spare_seats = Map<Size, Seat>()
  for panel in closed {
    for item in @layout[panel] { _ = sets.union(@layout[panel][0], item) }
  }

  rng.shuffle(edit open)
  for panel in open {
    items = @layout[panel]
    kept = rng.below(items.size)
    for place, item in items {
      if place != kept and not sets.union(items[kept], item) {
        spare_seats[group_of[item]] = Seat { panel, place }
      }
    }
  }

  MapEntry { key: ours, value: seat } = try rng.choice(spare_seats.entry_list())
  outsiders = shape.items().filter(item => group_of[item] != ours and bans.allows(seat.panel, item))
  (seat, try rng.choice(outsiders))
}
