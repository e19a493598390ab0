// Which items each panel mustn't hold. It keeps no trace of the order that they were given in, or
// of repeats, so no design can depend on those.
import ./shape { Shape }
import ./tally { Layout }

pub data Ban { panel: Size, item: Size }

// Panels after the last one that has a ban have no list, so having no bans costs nothing.
pub type Bans { by_panel: List<List<Size>> }

pub fn Bans.new(listed: [Ban]) -> Bans {
  var by_panel = List<List<Size>>()
  for ban in listed {
    by_panel.grow_to(ban.panel + 1, [])
    by_panel[ban.panel].push(ban.item)
  }

  for edit items in by_panel {
    items.sort()
    items.dedup()
  }

  Bans { by_panel }
}

pub fn Bans.count(self) -> i128 {
  var total: i128 = 0
  for items in @by_panel { total += items.size }
  total
}

// The items that a panel mustn't hold, in order.
pub fn Bans.of_panel(self, panel: Size) -> [Size] {
  if panel < @by_panel.size { @by_panel[panel] } else { [] }
}

pub fn Bans.allows(self, panel: Size, item: Size) -> Bool {
  banned = @of_panel(panel)
  banned.get(banned.partition_point(other => other < item)) != item
}

pub fn Bans.allows_all(self, panel: Size, items: [Size]) -> Bool {
  items.all(item => @allows(panel, item))
}

pub fn Bans.are_kept_by(self, layout: Layout) -> Bool {
  for panel, items in layout {
    if not @allows_all(panel, items) { return false }
  }

  true
}

// For each item, the number of panels that mustn't hold it.
pub fn Bans.counts_by_item(self, shape: Shape) -> List<Int> {
  var counts = List.filled(shape.item_count, 0)
  for panel in 0..shape.panel_count {
    for item in @of_panel(panel) { counts[item] += 1 }
  }

  counts
}
