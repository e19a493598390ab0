// Joins separate groups without breaking a ban. The swaps of search/links.stet may all be banned,
// so this gives one seat to an item of another group, and lets relays restore the shares.
import graph { UnionFind }
import random { Rng }
import ../core/bans { Bans }
import ../core/groups
import ../core/rules { has_shape, is_in_any }
import ../core/shape { Shape }
import ../core/tally { Layout }
import ../search/seats { Seat, is_seat }
import ./reasons { is_fair_around, rules_out_fairness }
import ./relay { Rota }
import ./seating { Seating }
import ./shares

pub data Joined { layout: Layout, groups: List<List<Size>> }

// Tries to leave no more groups than the goal. A try is kept only if it leaves fewer groups.
pub fn join_groups(
  shape: Shape,
  take layout: Layout,
  bans: Bans,
  goal: Int,
  edit rng: Rng,
) -> Joined {
  proved require is_fair_around(bans, shape, layout), bans.are_within(shape)
  claim is_fair_around(bans, shape, result.layout)
  claim never panics
  claim terminates

  var best = Joined.of(shape, layout), failures = 0
  while best.groups.size > goal and failures < patience(shape) {
    invariant is_fair_around(bans, shape, best.layout) and best.covers(shape) and failures >= 0
    decreases (best.groups.size, patience(shape) - failures)

    (seat, outsider) = best.draw_link(shape, bans, edit rng) else break
    var seating = Seating(shape, best.layout), rota = Rota(shape.panel_count, edit rng)
    seating.give(seat, outsider)

    // Otherwise the first relay would often just give the seat back.
    rota.end_with(seat.panel)
    shares.even_out(edit seating, bans, edit rota) catch problem {
      proof rules_out_fairness(problem, shape, bans, best.layout)
      panic("a fair dealing keeps the bans")
    }

    tried = Joined.of(shape, seating.layout)
    if tried.groups.size < best.groups.size { (best, failures) = (tried, 0) } else { failures += 1 }
  }

  best
}

// How many tries in a row may fail. Each takes a few passes over the seats, so a large design gets
// fewer.
fn patience(shape: Shape) -> Int { (1_000_000 / shape.seat_count()).clamp(4, 32) }

spec fn Joined.covers(self, shape: Shape) -> Bool {
  every item: Size { is_in_any(@groups, item) == (item < shape.item_count) }
}

fn Joined.of(shape: Shape, take layout: Layout) -> Joined {
  proved require has_shape(shape, layout)
  claim result.layout == old layout and result.covers(shape)

  found = groups.find(shape.item_count, layout)
  Joined { layout, groups: found }
}

// Draws a seat that its group can spare, and an item of another group that may take it.
fn Joined.draw_link(self, shape: Shape, bans: Bans, edit rng: Rng) -> (Seat, Size)? {
  proved require has_shape(shape, @layout), @covers(shape), bans.are_within(shape)
  claim if result is some((seat, item)) {
    is_seat(@layout, seat)
      and item < shape.item_count
      and not bans.forbids(seat.panel, item)
      and not @layout[seat.panel].has(item)
  }

  claim never panics

  prove is_in_any(@groups, Size(0))
  var group_of = List.filled(shape.item_count, Size(0))
  for at, group in @groups {
    for item in group { group_of[item] = at }
  }

  var closed = List<Size>(), open = List<Size>()
  for panel, items in @layout {
    invariant every earlier in open + closed { earlier < panel }

    ours = group_of[items[0]]
    outsiders = shape.item_count - @groups[ours].size
    prove every item in bans.of_panel(panel) {
      bans.forbids(panel, item) and item < shape.item_count
    }

    is_open = bans.of_panel(panel).count(item => group_of[item] != ours) < outsiders
    if is_open { open.push(panel) } else { closed.push(panel) }
  }

  // The seat that closes a ring is the spare one, so the panels that allow an outsider go last.
  var sets = UnionFind(), spare_seats = Map<Size, Seat>()
  for panel in closed {
    for item in @layout[panel] { _ = sets.union(@layout[panel][0], item) }
  }

  rng.shuffle(edit open)
  for panel in open {
    invariant every _, spare in spare_seats { is_seat(@layout, spare) }

    items = @layout[panel]
    kept = rng.below(items.size)
    for place, item in items {
      invariant every _, spare in spare_seats { is_seat(@layout, spare) }

      if place != kept and not sets.union(items[kept], item) {
        spare_seats[group_of[item]] = Seat { panel, place }
      }
    }
  }

  if spare_seats.is_empty() { return none }
  drawn = rng.below(spare_seats.size)
  (ours, seat) = (spare_seats.key_at(drawn), spare_seats.value_at(drawn))
  others = shape.items_except(@layout[seat.panel])
  prove every item in others { others.has(item) and item < shape.item_count }
  outsiders = others.filter(item => group_of[item] != ours and bans.allows(seat.panel, item))
  (seat, try rng.choice(outsiders))
}
