import ../core/rules { appearances, has_shape, is_reseating }
import ../core/shape { Shape }
import ../core/tally { Layout }

pub data Seat { panel: Size, place: Size }

// Which seats may change hands.
pub type Scope = all | among(Set<Seat>) | all_but(Seat)

pub fn Scope.has(self, seat: Seat) -> Bool {
  match self {
    :all => true
    :among(seats) => seats.has(seat)
    :all_but(kept) => seat != kept
  }
}

// Both seats exist, and neither one's item is in the other's panel already.
pub spec fn can_swap(layout: [List<Size>], a: Seat, b: Seat) -> Bool {
  is_seat(layout, a)
    and is_seat(layout, b)
    and not layout[a.panel].has(layout[b.panel][b.place])
    and not layout[b.panel].has(layout[a.panel][a.place])
}

pub spec fn is_seat(layout: [List<Size>], seat: Seat) -> Bool {
  seat.panel < layout.size and seat.place < layout[seat.panel].size
}

// A swap leaves every item with as many seats as it had.
pub fn swap_items(edit layout: Layout, a: Seat, b: Seat) {
  spec before = old layout

  proved require can_swap(layout, a, b)
  claim every shape: Shape {
    if has_shape(shape, before) { is_reseating(shape, before, layout) }
  }

  claim layout.size == before.size
  claim layout[a.panel] == before[a.panel].with_item_at(a.place, before[b.panel][b.place])
  claim layout[b.panel] == before[b.panel].with_item_at(b.place, before[a.panel][a.place])
  claim every at, panel in layout { at == a.panel or at == b.panel or panel == before[at] }
  claim never panics

  item = layout[a.panel][a.place]
  layout[a.panel][a.place] = layout[b.panel][b.place]
  layout[b.panel][b.place] = item
}
