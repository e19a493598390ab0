// Which items each panel mustn't hold. A conflict is what the caller gives: it names an item by its
// value, and may name one that doesn't exist. A ban is a conflict that has been checked, and names
// the item by its position. conflicts/request.stet makes the bans, and later steps see only those.
import ./numbering { old_position, remaining }
import ./rules { has_no_repeats, is_increasing }
import ./shape { Shape, max_count }
import ./tally { Layout }

pub data Ban { panel: Size, item: Size }

// It keeps no trace of the bans' order or of repeats, so no design can depend on those.
// Panels after the last one that has a ban have no list, so having no bans costs nothing.
pub type Bans { by_panel: List<List<Size>> }
  claim every items in @by_panel { is_increasing(items) }

pub spec fn Bans.forbids(self, panel: Int, item: Size) -> Bool {
  0 <= panel < @by_panel.size and @by_panel[panel].has(item)
}

pub spec fn Bans.hold_in(self, layout: [List<Size>]) -> Bool {
  every panel, items in layout {
    every item in items { not @forbids(panel, item) }
  }
}

pub spec fn Bans.are_within(self, shape: Shape) -> Bool {
  every panel: Size, item: Size { item < shape.item_count or not @forbids(panel, item) }
}

pub fn Bans.new(listed: [Ban]) -> Bans {
  claim every panel: Size, item: Size {
    result.forbids(panel, item) == listed.has(Ban { panel, item })
  }

  var by_panel = List<List<Size>>()
  for ban in listed {
    by_panel.grow_to(ban.panel + 1, [])
    by_panel[ban.panel].push(ban.item)
  }

  for edit items in by_panel {
    items.sort()
    items.dedup()
  }

  Bans { by_panel }
}

// The bans of the items that remain when the one at this position is withdrawn.
pub fn Bans.without(self, gone: Size) -> Bans {
  claim every panel: Size, item: Size {
    if item < max_count {
      result.forbids(panel, item) == @forbids(panel, old_position(item, gone))
    }
  }

  claim every panel: Size, item: Size {
    if result.forbids(panel, item) { @forbids(panel, old_position(item, gone)) }
  }

  Bans { by_panel: @by_panel.map(items => remaining(items, gone)) }
}

// The new panel at each position has the bans of the old one that's listed there, and each item
// gets the number that's listed at its own.
pub fn Bans.renumbered(self, old_panels: [Size], new_items: [Size]) -> Bans {
  proved require has_no_repeats(new_items)
  proved require every panel: Size, item: Size {
    item < new_items.size or not @forbids(panel, item)
  }

  claim result.by_panel.size == old_panels.size
  claim every at, panel in old_panels {
    is_permutation(result.of_panel(at), @of_panel(panel).map(item => new_items[item]))
  }

  Bans { by_panel: old_panels.map(panel => @of_panel(panel).map(item => new_items[item]).sorted()) }
}

pub fn Bans.count(self) -> i128 {
  claim 0 <= result <= 1 << 96

  var total: i128 = 0
  for items in @by_panel { total += items.size }

  total
}

// The items that a panel mustn't hold, in order.
pub fn Bans.of_panel(self, panel: Size) -> [Size] {
  if panel < @by_panel.size { @by_panel[panel] } else { [] }
}

pub fn Bans.allows(self, panel: Size, item: Size) -> Bool {
  claim result == not @forbids(panel, item)

  banned = @of_panel(panel)
  banned.get(banned.partition_point(other => other < item)) != item
}

pub fn Bans.allows_all(self, panel: Size, items: [Size]) -> Bool {
  claim result == every item in items { not @forbids(panel, item) }

  items.all(item => @allows(panel, item))
}

pub fn Bans.are_kept_by(self, layout: Layout) -> Bool {
  claim result == @hold_in(layout)

  for panel, items in layout {
    if not @allows_all(panel, items) { return false }
  }

  true
}

// For each item, the number of panels that mustn't hold it.
pub fn Bans.counts_by_item(self, shape: Shape) -> List<Int> {
  proved require @are_within(shape)
  claim result.size == shape.item_count
  claim every item, count in result {
    count == range_list(0, shape.panel_count).count(panel => @forbids(panel, item))
  }

  claim never panics

  var counts = List.filled(shape.item_count, 0)
  for panel in 0..shape.panel_count {
    invariant every a, count in counts {
      count == range_list(0, panel).count(done => @forbids(done, a))
    }

    spec before = counts
    banned = @of_panel(panel)
    for at, item in banned {
      invariant every a, count in counts { count == before[a] + Int(banned[..at].has(a)) }

      counts[item] += 1
    }
  }

  counts
}
