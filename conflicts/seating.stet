// Panels that are being adjusted, along with each item's number of seats.
import random { Rng }
import ../core/bans { Bans }
import ../core/shape { Shape }
import ../core/tally { Layout }
import ../search/seats { Seat }

pub type Seating {
  pub readonly shape: Shape,
  pub readonly layout: Layout,
  pub readonly turns: List<Int>,
}

pub fn Seating.new(shape: Shape, take layout: Layout) -> Seating {
  var turns = List.filled(shape.item_count, 0)
  for panel in layout {
    for item in panel { turns[item] += 1 }
  }

  Seating { shape, layout, turns }
}

pub fn Seating.can_join(self, panel: Size, item: Size, bans: Bans) -> Bool {
  bans.allows(panel, item) and not @layout[panel].has(item)
}

pub fn Seating.give(edit self, seat: Seat, item: Size) {
  @turns[@layout[seat.panel][seat.place]] -= 1
  @turns[item] += 1
  @layout[seat.panel][seat.place] = item
}

// Gives each banned item's seat to the allowed item that has the fewest. That may leave some items
// with more or less than their shares.
pub fn Seating.unseat_banned(edit self, bans: Bans, edit rng: Rng) {
  // The seed breaks ties, so that the earliest items don't get all of the extra appearances.
  var items = @shape.items()
  rng.shuffle(edit items)
  for panel in 0..@shape.panel_count {
    for place in 0..@shape.panel_size {
      if bans.allows(panel, @layout[panel][place]) { continue }
      @give(Seat { panel, place }, @least_seated(items, panel, bans))
    }
  }
}

fn Seating.least_seated(self, items: [Size], panel: Size, bans: Bans) -> Size {
  var found: Size? = none
  for item in items {
    if found is some(other) and @turns[other] <= @turns[item] { continue }
    if @can_join(panel, item, bans) { found = item }
  }

  found else panic("the panel is allowed enough items to fill it")
}
