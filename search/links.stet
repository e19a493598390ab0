// Joins separate groups of items by swaps. Even pair counts don't ensure that: panels of two can
// form several rings, with no pair repeated.
import graph { UnionFind }
import ../core/groups { fits_union_find, is_in_one_set }
import ../core/rules { has_shape, is_reseating }
import ../core/shape { Shape }
import ../core/tally { Layout }
import ./seats { Seat, is_seat }

// A seat is spare if its group would still be connected without it and the other spare seats.
type Group { first_seat: Seat, spare_seats: List<Seat> = [] }

// Leaves as few groups as the shape allows. Swapping a spare seat's item with one from another
// group joins the two. It only makes pairs that had never met, so the pair counts get no less even.
pub fn join_by_swaps(shape: Shape, edit layout: Layout) {
  proved require has_shape(shape, layout)
  claim is_reseating(shape, old layout, layout)
  claim never panics

  var sets = UnionFind(), spare_seats = List<Seat>()
  var groups = groups_of(layout, edit sets)

  // A group with no spare seat uses one up, so those are joined last.
  groups.sort_by(group => -group.spare_seats.size)
  prove are_separate(sets, layout, groups)
  spare_seats.extend(groups[0].spare_seats)
  for at in 1..groups.size {
    // The swaps so far have repeated no item.
    invariant is_reseating(shape, old layout, layout)
    invariant every seat in spare_seats { is_seat(old layout, seat) }

    // A group that's still to be joined has its items and its panels to itself.
    invariant every later in at..groups.size {
      set = set_of(sets, old layout, groups[later].first_seat.panel)
      is_kept_apart(sets, old layout, layout, set)
        and every seat in spare_seats { set_of(sets, old layout, seat.panel) != set }
    }

    group = groups[at]
    ours = spare_seats.pop() else return
    seats.swap_items(edit layout, ours, group.spare_seats.first() else group.first_seat)

    // If two spare seats were swapped, one makes the link and the other is still spare.
    spare_seats.extend(group.spare_seats)
  }
}

fn groups_of(layout: Layout, edit sets: UnionFind) -> List<Group> {
  proved require layout.size >= 1, every panel in layout { panel.size >= 1 }
  proved require fits_union_find(layout)
  claim result.size >= 1
  claim every panel in layout { is_in_one_set(sets, panel) }
  claim are_separate(sets, layout, result)
  claim never panics

  spare_seats = merge_panels(layout, edit sets)
  spec merged = sets
  var groups = Map<Size, Group>()
  for panel, items in layout {
    invariant every k: Int { sets.smallest_in_set(k) == merged.smallest_in_set(k) }
    invariant every set, group in groups { is_within(merged, layout, group, set) }
    invariant every done in 0..panel { groups.has(Size(set_of(merged, layout, done))) }

    _ = groups.get_or_insert(sets.find(items[0]), Group { first_seat: Seat { panel, place: 0 } })
  }

  for seat in spare_seats {
    invariant every k: Int { sets.smallest_in_set(k) == merged.smallest_in_set(k) }
    invariant every set, group in groups { is_within(merged, layout, group, set) }
    invariant every at in 0..layout.size { groups.has(Size(set_of(merged, layout, at))) }

    groups[sets.find(layout[seat.panel][0])].spare_seats.push(seat)
  }

  prove groups.has(Size(set_of(merged, layout, 0)))
  groups.values()
}

// Puts each panel's items in one set, and returns the seats that this didn't need.
fn merge_panels(layout: Layout, edit sets: UnionFind) -> List<Seat> {
  proved require fits_union_find(layout)
  claim every panel in layout { is_in_one_set(sets, panel) }
  claim every seat in result { is_seat(layout, seat) }
  claim never panics

  var spare_seats = List<Seat>()
  for panel, items in layout {
    for place in 1..items.size {
      if not sets.union(items[0], items[place]) { spare_seats.push(Seat { panel, place }) }
    }
  }

  spare_seats
}

// The set that a panel's first item is in.
spec fn set_of(sets: UnionFind, layout: [List<Size>], panel: Int) -> Int {
  if 0 <= panel < layout.size and layout[panel].size > 0 {
    sets.smallest_in_set(layout[panel][0])
  } else {
    -1
  }
}

spec fn is_within(sets: UnionFind, layout: [List<Size>], group: Group, set: Int) -> Bool {
  is_seat(layout, group.first_seat)
    and set_of(sets, layout, group.first_seat.panel) == set
    and every seat in group.spare_seats {
      is_seat(layout, seat) and set_of(sets, layout, seat.panel) == set
    }
}

// Each group's seats are in a set of its own.
spec fn are_separate(sets: UnionFind, layout: [List<Size>], groups: [Group]) -> Bool {
  groups.all_distinct(group => set_of(sets, layout, group.first_seat.panel))
    and every group in groups {
      is_within(sets, layout, group, set_of(sets, layout, group.first_seat.panel))
    }
}

// The panels that began with this set's items still have all of those, and no others.
spec fn is_kept_apart(sets: UnionFind, before: [List<Size>], now: [List<Size>], set: Int) -> Bool {
  every at, panel in now {
    every item in panel {
      (sets.smallest_in_set(item) == set) == (set_of(sets, before, at) == set)
    }
  }
}
