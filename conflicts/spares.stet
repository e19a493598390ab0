// Finds a seat that its group can spare, and the items that could put it to better use.
import graph { UnionFind }
import random { Rng }
import ../core/bans { Bans }
import ../core/numbering { numbers_from }
import ../core/rules { are_below, has_shape }
import ../core/shape { Shape }
import ../core/tally { Layout }
import ../search/seats { Scope, Seat, is_seat }

// The seat closes a ring of comparisons, so no group splits if its item loses it.
pub data Spare { seat: Seat, takers: List<Size> }

pub spec fn Spare.is_in(self, shape: Shape, layout: [List<Size>], bans: Bans) -> Bool {
  is_seat(layout, @seat) and every item in @takers {
    item < shape.item_count
      and not bans.forbids(@seat.panel, item)
      and not layout[@seat.panel].has(item)
  }
}

// A panel is open if it allows an item of another group, which a spare seat there would join to it.
// If no open panel has one, the rings are all among the closed panels. By themselves, those connect
// only pieces of each group, and giving a spare seat to another piece moves its ring to where it
// runs through an open panel. So it looks again, with the pieces in place of the groups.
//
// It's none if no panel is left that allows another piece, and then no dealing that changes only
// the scope's seats has fewer groups. The shares can keep the first seat that's found from ever
// changing hands, so with `may_pass` it sometimes looks further.
pub fn draw(
  shape: Shape,
  layout: Layout,
  bans: Bans,
  scope: Scope,
  may_pass: Bool,
  edit rng: Rng,
) -> Spare? {
  proved require has_shape(shape, layout), bans.are_within(shape)
  claim if result is some(spare) { spare.is_in(shape, layout, bans) }
  claim never panics
  claim terminates

  (fixed, movable) = fixed_sets(shape, layout, scope)
  var panels = movable, found: Spare? = none
  var piece_of = with_panels(shape, layout, fixed, panels).labels(shape.item_count)
  loop {
    decreases panels.size

    var (open, closed) = split(shape, layout, bans, panels, piece_of)
    if open.is_empty() { return found }
    var sets = with_panels(shape, layout, fixed, closed)
    smaller_pieces = sets.labels(shape.item_count)
    rng.shuffle(edit open)
    seats = spare_seats(shape, layout, scope, open, piece_of, edit sets, edit rng)
    if rng.choice(seats) is some(seat) {
      found = Spare { seat, takers: outsiders(shape, layout, bans, seat.panel, piece_of) }
      if not may_pass or rng.below(2) == 0 { return found }
    }

    (panels, piece_of) = (closed, smaller_pieces)
  }
}

// Each item's piece is known by one of its items.
spec fn are_labels(shape: Shape, piece_of: [Size]) -> Bool {
  piece_of.size == shape.item_count and are_below(piece_of, shape.item_count)
}

// What the seats outside the scope connect, and the panels that have a seat inside it.
fn fixed_sets(shape: Shape, layout: Layout, scope: Scope) -> (UnionFind, List<Size>) {
  proved require has_shape(shape, layout)
  claim are_below(result.1, layout.size)
  claim never panics

  var sets = UnionFind(), movable = List<Size>()
  for panel, items in layout {
    fixed = fixed_places(shape, scope, panel)
    for place in fixed { _ = sets.union(items[fixed[0]], items[place]) }
    if fixed.size < items.size { movable.push(panel) }
  }

  (sets, movable)
}

fn fixed_places(shape: Shape, scope: Scope, panel: Size) -> List<Size> {
  claim are_below(result, shape.panel_size)

  numbers_from(0, shape.panel_size).filter(place => not scope.has(Seat { panel, place }))
}

fn with_panels(shape: Shape, layout: Layout, fixed: UnionFind, panels: [Size]) -> UnionFind {
  proved require has_shape(shape, layout), are_below(panels, layout.size)
  claim never panics

  var sets = copy fixed
  for panel in panels {
    for item in layout[panel] { _ = sets.union(layout[panel][0], item) }
  }

  sets
}

// The panels that allow an item of another piece, and the rest.
fn split(
  shape: Shape,
  layout: Layout,
  bans: Bans,
  panels: [Size],
  piece_of: [Size],
) -> (List<Size>, List<Size>) {
  proved require has_shape(shape, layout), bans.are_within(shape)
  proved require are_below(panels, layout.size), are_labels(shape, piece_of)
  claim are_below(result.0, layout.size) and are_below(result.1, layout.size)
  claim result.0.size + result.1.size == panels.size
  claim never panics

  var others = List.filled(shape.item_count, Int(shape.item_count))
  for piece in piece_of { others[piece] -= 1 }

  var open = List<Size>(), closed = List<Size>()
  for panel in panels {
    (ours, banned) = (piece_of[layout[panel][0]], bans.of_panel(panel))
    is_open = banned.count(item => piece_of[item] != ours) < others[ours]
    if is_open { open.push(panel) } else { closed.push(panel) }
  }

  (open, closed)
}

// Adds these panels to the sets, and returns a seat that closes a ring for each piece that has one.
fn spare_seats(
  shape: Shape,
  layout: Layout,
  scope: Scope,
  panels: [Size],
  piece_of: [Size],
  edit sets: UnionFind,
  edit rng: Rng,
) -> List<Seat> {
  proved require has_shape(shape, layout)
  proved require are_below(panels, layout.size), are_labels(shape, piece_of)
  claim every seat in result { is_seat(layout, seat) }
  claim never panics

  var by_piece = Map<Size, Seat>()
  for panel in panels {
    invariant every _, spare in by_piece { is_seat(layout, spare) }

    items = layout[panel]
    kept = fixed_places(shape, scope, panel).first() else rng.below(items.size)
    for place, item in items {
      seat = Seat { panel, place }
      if place != kept and scope.has(seat) and not sets.union(items[kept], item) {
        by_piece[piece_of[item]] = seat
      }
    }
  }

  by_piece.values()
}

// The items of other pieces that the panel allows.
fn outsiders(
  shape: Shape,
  layout: Layout,
  bans: Bans,
  panel: Size,
  piece_of: [Size],
) -> List<Size> {
  proved require has_shape(shape, layout), panel < layout.size, are_labels(shape, piece_of)
  claim every item in result {
    item < shape.item_count and not bans.forbids(panel, item) and not layout[panel].has(item)
  }

  claim never panics

  others = shape.items_except(layout[panel])
  others.filter(item => piece_of[item] != piece_of[layout[panel][0]] and bans.allows(panel, item))
}
