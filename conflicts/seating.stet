// Panels that are being adjusted, along with each item's number of seats.
import ../core/bans { Bans }
import ../core/necessity { overlap_of_subset }
import ../core/rules { appearances, has_no_repeats, has_shape, is_panel }
import ../core/shape { Shape }
import ../core/tally { Layout }
import ../search/seats { Seat, is_seat }
import ./reasons { allowed_items, panels_have_room }

pub type Seating {
  pub readonly shape: Shape,
  pub readonly layout: Layout,
  pub readonly turns: List<Int>,
}
  claim has_shape(@shape, @layout) and @turns.size == @shape.item_count
  claim every item, count in @turns { count == appearances(@layout, item) }

pub fn Seating.new(shape: Shape, take layout: Layout) -> Seating {
  proved require has_shape(shape, layout)
  claim result.shape == shape and result.layout == old layout
  claim never panics

  turns = count_turns(shape.item_count, layout)
  Seating { shape, layout, turns }
}

// Each item's number of seats.
pub fn count_turns(item_count: Size, layout: Layout) -> List<Int> {
  proved require every panel in layout {
    has_no_repeats(panel) and every item in panel { item < item_count }
  }

  claim result.size == item_count
    and every item, count in result { count == appearances(layout, item) }
  claim never panics

  var turns = List.filled(item_count, 0)
  for at, panel in layout {
    for place, item in panel {
      invariant every a, count in turns {
        count == appearances(layout[..at], a) + Int(panel[..place].has(a))
      }

      turns[item] += 1
    }
  }

  turns
}

pub fn Seating.can_join(self, panel: Size, item: Size, bans: Bans) -> Bool {
  proved require panel < @layout.size
  claim result == (not bans.forbids(panel, item) and not @layout[panel].has(item))
  claim never panics

  bans.allows(panel, item) and not @layout[panel].has(item)
}

pub fn Seating.give(edit self, seat: Seat, item: Size) {
  spec held = (old @layout)[seat.panel]

  proved require is_seat(@layout, seat), item < @shape.item_count, not @layout[seat.panel].has(item)
  claim @layout == (old @layout).with_item_at(seat.panel, held.with_item_at(seat.place, item))
  claim every a, count in @turns {
    count == (old @turns)[a] + Int(a == item) - Int(a == held[seat.place])
  }

  claim never panics

  @turns[@layout[seat.panel][seat.place]] -= 1
  @turns[item] += 1
  @layout[seat.panel][seat.place] = item
}

// Gives each banned item's seat to the allowed item that has the fewest. That may leave some items
// with more or less than their shares.
pub fn Seating.unseat_banned(edit self, bans: Bans) {
  proved require panels_have_room(@shape, bans, @shape.panel_count)
  claim bans.hold_in(@layout) and @shape == old @shape
  claim never panics

  items = @shape.items()
  for panel in 0..@shape.panel_count {
    for place in 0..@shape.panel_size {
      invariant every done in 0..place { not bans.forbids(panel, @layout[panel][done]) }

      if bans.allows(panel, @layout[panel][place]) { continue }
      proof someone_can_join(@shape, bans, panel, @layout[panel], place)
      @give(Seat { panel, place }, @least_seated(items, panel, bans))
    }
  }
}

fn Seating.least_seated(self, items: [Size], panel: Size, bans: Bans) -> Size {
  proved require panel < @layout.size, every item in items { item < @shape.item_count }
  proved require any item in items {
    not bans.forbids(panel, item) and not @layout[panel].has(item)
  }

  claim result < @shape.item_count
    and not bans.forbids(panel, result)
    and not @layout[panel].has(result)
  claim never panics

  var found: Size? = none
  for at, item in items {
    invariant found is not none
      or every tried in items[..at] { bans.forbids(panel, tried) or @layout[panel].has(tried) }

    if found is some(other) and @turns[other] <= @turns[item] { continue }
    if @can_join(panel, item, bans) { found = item }
  }

  found else panic("the panel is allowed enough items to fill it")
}

// A panel that holds a banned item holds fewer allowed ones than it has seats.
proof fn someone_can_join(shape: Shape, bans: Bans, panel: Size, held: [Size], place: Size) {
  require is_panel(shape, held), place < held.size, bans.forbids(panel, held[place])
  require allowed_items(shape, bans, panel) >= shape.panel_size
  claim any item in shape.items() { not bans.forbids(panel, item) and not held.has(item) }

  overlap_of_subset(shape.items(), held)
}
