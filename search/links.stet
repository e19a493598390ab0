// Joins separate groups of items by swaps. Even pair counts don't ensure that: panels of two can
// form several rings, with no pair repeated.
import graph { UnionFind }
import ../core/tally { Layout }
import ./seats { Seat }

// A seat is spare if its group would still be connected without it and the other spare seats.
type Group { first_seat: Seat, spare_seats: List<Seat> = [] }

// Leaves as few groups as the shape allows. Swapping a spare seat's item with one from another
// group joins the two. It only makes pairs that had never met, so the pair counts get no less even.
pub fn join_groups(edit layout: Layout) {
  var groups = groups_of(layout), spare_seats = List<Seat>()

  // A group with no spare seat uses one up, so those are joined last.
  groups.sort_by(group => -group.spare_seats.size)
  spare_seats.extend(groups[0].spare_seats)
  for group in groups[1..] {
    ours = spare_seats.pop() else return
    seats.swap_items(edit layout, ours, group.spare_seats.first() else group.first_seat)

    // If two spare seats were swapped, one makes the link and the other is still spare.
    spare_seats.extend(group.spare_seats)
  }
}

fn groups_of(layout: Layout) -> List<Group> {
  var sets = UnionFind(), spare_seats = List<Seat>()
  for panel, items in layout {
    for place in 1..items.size {
      if not sets.union(items[0], items[place]) { spare_seats.push(Seat { panel, place }) }
    }
  }

  var groups = Map<Size, Group>()
  for panel, items in layout {
    _ = groups.get_or_insert(sets.find(items[0]), Group { first_seat: Seat { panel, place: 0 } })
  }

  for seat in spare_seats {
    groups[sets.find(layout[seat.panel][0])].spare_seats.push(seat)
  }

  groups.values()
}
