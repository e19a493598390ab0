// Gives each of a withdrawn item's seats to a stand-in.
import ../core/bans { Bans }
import ../core/numbering { remaining }
import ../core/shape { Shape }
import ../core/tally { Layout, Tally }
import ../search/greedy { meetings_with }
import ../search/seats { Seat }

// Returns the new panels and the stand-ins' seats. `before` has the items' old positions, while the
// shape, the bans and the result are of the items that remain.
pub fn fill(shape: Shape, bans: Bans, before: Layout, gone: Size) -> (Layout, Set<Seat>) {
  var layout = before.map(panel => remaining(panel, gone)), seats = Set<Seat>()
  var tally = Tally.of(shape, layout), turns = List.filled(shape.item_count, 0)
  for held in layout {
    for item in held { turns[item] += 1 }
  }

  for panel, held in before {
    place = held.find(gone) else continue
    stand_in = choose(candidates(shape, bans, panel, layout[panel]), layout[panel], turns, tally)
    for other in layout[panel] { tally.add(other, stand_in, 1) }
    turns[stand_in] += 1
    layout[panel].insert(place, stand_in)
    seats.add(Seat { panel, place })
  }

  (layout, seats)
}

// The items that could join the others in a panel, in order.
fn candidates(shape: Shape, bans: Bans, panel: Size, others: [Size]) -> List<Size> {
  seated = Set.of(others)
  shape.items().filter(item => not seated.has(item) and bans.allows(panel, item))
}

// The candidate with the fewest seats, then the fewest meetings with the others, then the earliest.
fn choose(candidates: [Size], others: [Size], turns: [Int], tally: Tally) -> Size {
  fewest = candidates.map(item => turns[item]).min() else panic("some item is allowed to join")
  tied = candidates.filter(item => turns[item] == fewest)

  // None can beat one that has met none of them, and a sparse design has very many to compare.
  if tied.first_where(item => meetings_with(others, item, tally) == 0) is some(stranger) {
    return stranger
  }

  tied.min_by(item => meetings_with(others, item, tally)) else panic("some item has the fewest")
}
