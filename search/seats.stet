import ../core/tally { Layout }

pub data Seat { panel: Size, place: Size }

// A swap leaves every item with as many seats as it had.
pub fn swap_items(edit layout: Layout, a: Seat, b: Seat) {
  item = layout[a.panel][a.place]
  layout[a.panel][a.place] = layout[b.panel][b.place]
  layout[b.panel][b.place] = item
}
