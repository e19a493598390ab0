// Gives each of a withdrawn item's seats to a stand-in.
import ../conflicts/reasons { allowed_items, panels_have_room }
import ../conflicts/seating { count_turns }
import ../core/bans { Bans }
import ../core/necessity { overlap_of_subset }
import ../core/numbering { old_position, remaining }
import ../core/rules { are_panels, has_no_repeats, has_shape }
import ../core/shape { Shape }
import ../core/tally { Layout, Tally }
import ../search/greedy { meetings_with }
import ../search/seats { Seat }

// Returns the new panels and the stand-ins' seats. `before` has the items' old positions, while the
// shape, the bans and the result are of the items that remain.
pub fn fill(shape: Shape, bans: Bans, before: Layout, gone: Size) -> (Layout, Set<Seat>) {
  proved require before.size == shape.panel_count, gone <= shape.item_count
  proved require are_panels(shape.item_count + 1, shape.panel_size, before)
  proved require panels_have_room(shape, bans, shape.panel_count)
  proved require every panel, held in before {
    every item in 0..shape.item_count {
      not (held.has(old_position(item, gone)) and bans.forbids(panel, item))
    }
  }

  claim has_shape(shape, result.0) and bans.hold_in(result.0)
  claim never panics except [Tally.add, meetings_with]

  var layout = before.map(panel => remaining(panel, gone)), seats = Set<Seat>()
  var tally = Tally.of(shape, layout), turns = count_turns(shape.item_count, layout)
  for panel, held in before {
    invariant layout.size == before.size and bans.hold_in(layout)
    invariant every at, items in layout {
      has_no_repeats(items)
        and (every item in items { item < shape.item_count })
        and items.size == shape.panel_size - Int(at >= panel and before[at].has(gone))
    }

    invariant turns.size == shape.item_count
      and every count in turns { 0 <= count <= before.size + panel }

    place = held.find(gone) else continue
    stand_in = choose(candidates(shape, bans, panel, layout[panel]), layout[panel], turns, tally)
    for other in layout[panel] { tally.add(other, stand_in, 1) }
    turns[stand_in] += 1
    layout[panel].insert(place, stand_in)
    seats.add(Seat { panel, place })
  }

  (layout, seats)
}

// The items that could join the others in a panel, in order.
fn candidates(shape: Shape, bans: Bans, panel: Size, others: [Size]) -> List<Size> {
  proved require has_no_repeats(others), every item in others { item < shape.item_count }
  proved require others.size < allowed_items(shape, bans, panel)
  claim result.size >= 1
  claim every item in result {
    item < shape.item_count and not others.has(item) and not bans.forbids(panel, item)
  }

  prove any item in shape.items() { not bans.forbids(panel, item) and not others.has(item) } by {
    overlap_of_subset(shape.items(), others)
  }

  shape.items_except(others).filter(item => bans.allows(panel, item))
}

// The candidate with the fewest seats, then the fewest meetings with the others, then the earliest.
fn choose(candidates: [Size], others: [Size], turns: [Int], tally: Tally) -> Size {
  proved require candidates.size >= 1,
    every item in candidates { item < turns.size and not others.has(item) }
  claim candidates.has(result)
  claim never panics except [meetings_with]

  fewest = candidates.map(item => turns[item]).min() else panic("some item is allowed to join")
  tied = candidates.filter(item => turns[item] == fewest)

  // None can beat one that has met none of them, and a sparse design has very many to compare.
  if tied.first_where(item => meetings_with(others, item, tally) == 0) is some(stranger) {
    return stranger
  }

  tied.min_by(item => meetings_with(others, item, tally)) else panic("some item has the fewest")
}
