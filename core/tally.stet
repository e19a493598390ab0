// Counts the panels that each pair of items shares. Here, as in all of the private modules, an item
// is its position in the caller's list.
import ./rules { has_no_repeats, meetings }
import ./shape { Shape }

// A list of panels, each of which lists its items.
pub type Layout = List<List<Size>>

// A pair is in `rows` if its higher item has a row, and in `scattered` otherwise. Either every item
// has a row or none has, so that a million items with few meetings each don't need a full table.
pub type Tally { rows: List<List<Int>>, scattered: Map<(Size, Size), Int> }
  claim every high, row in @rows { row.size == high }
  claim every pair, count in @scattered { pair.0 < pair.1 and pair.1 >= @rows.size and count != 0 }

// A Map's entry takes about as much memory as this many cells of a row.
const cells_per_entry = 8

pub fn Tally.new(shape: Shape) -> Tally {
  claim every a: Size, b: Size { a == b or result.get(a, b) == 0 }

  is_dense = shape.pair_count() / cells_per_entry <= shape.meeting_count()
  row_count = if is_dense { shape.item_count } else { 0 }
  Tally { rows: List.filled_by(row_count, high => List.filled(high, 0)), scattered: Map() }
}

pub fn Tally.of(shape: Shape, layout: Layout) -> Tally {
  proved require every panel in layout { has_no_repeats(panel) }
  claim result.counts(layout)

  var tally = Tally(shape)
  for panel in layout { tally.add_panel(panel) }

  tally
}

pub inline fn Tally.get(self, a: Size, b: Size) -> Int {
  require a != b

  low = min(a, b)
  high = max(a, b)
  if high < @rows.size { @rows[high][low] } else { @scattered.get((low, high)) else 0 }
}

pub fn Tally.add(edit self, a: Size, b: Size, change: Int) {
  require a != b
  claim every x: Size, y: Size {
    is_the_pair = (x == a and y == b) or (x == b and y == a)
    x == y or @get(x, y) == (old self).get(x, y) + if is_the_pair { change } else { 0 }
  }

  low = min(a, b)
  high = max(a, b)
  if high < @rows.size {
    @rows[high][low] += change
  } else {
    count = (@scattered.get((low, high)) else 0) + change

    // A search parts pairs as often as it joins them, so keeping zeros would grow the map.
    if count == 0 { @scattered.swap_remove((low, high)) } else { @scattered[(low, high)] = count }
  }
}

pub fn Tally.add_panel(edit self, panel: [Size]) {
  proved require has_no_repeats(panel)
  claim every a: Size, b: Size {
    a == b or @get(a, b) == (old self).get(a, b) + Int(panel.has(a) and panel.has(b))
  }

  for place, item in panel {
    spec before = self
    for at in 0..place {
      invariant every a: Size, b: Size {
        is_new = (a == item and panel[..at].has(b)) or (b == item and panel[..at].has(a))
        a == b or @get(a, b) == before.get(a, b) + Int(is_new)
      }

      @add(panel[at], item, 1)
    }
  }
}

// Visits each pair that has met, with its lower item, its higher item and its count.
pub fn Tally.each_met(self, visit: fn(Size, Size, Int)) {
  for high, row in @rows {
    for low, count in row {
      if count != 0 { visit(low, high, count) }
    }
  }

  for (low, high), count in @scattered { visit(low, high, count) }
}

// Lists what `each_met` visits, in order.
pub fn Tally.met_pairs(self) -> List<(Size, Size, Int)> {
  claim every met in result { met.0 < met.1 and met.2 != 0 and met.2 == @get(met.0, met.1) }
  claim every low: Size, high: Size {
    if low < high and @get(low, high) != 0 { result.has((low, high, @get(low, high))) }
  }

  claim every j in 0..result.size {
    every i in 0..j { (result[i].0, result[i].1) < (result[j].0, result[j].1) }
  }

  var met = List<(Size, Size, Int)>()
  for high, row in @rows {
    invariant every b in 0..high {
      every a in 0..b { @get(a, b) == 0 or met.has((Size(a), Size(b), @get(a, b))) }
    }

    for low, count in row {
      invariant @lists_once(met)
        and every each in met { each.1 < high or (each.1 == high and each.0 < low) }

      if count != 0 { met.push((low, high, count)) }
    }
  }

  spec in_rows = met
  for (low, high), count in @scattered {
    invariant @lists_once(met) and every each in met { not _rest.has((each.0, each.1)) }
    invariant every each in in_rows { met.has(each) }
    invariant every pair, value in @scattered {
      _rest.has(pair) or met.has((pair.0, pair.1, value))
    }

    met.push((low, high, count))
  }

  prove every low: Size, high: Size {
    if low < high and @get(low, high) != 0 { met.has((low, high, @get(low, high))) }
  }

  met.sort()
  prove @lists_once(met)
  met
}

// Each of these is a pair that has met, with its count, and none is there twice.
spec fn Tally.lists_once(self, met: [(Size, Size, Int)]) -> Bool {
  met.all_distinct(each => (each.0, each.1)) and every each in met {
    each.0 < each.1 and each.2 != 0 and each.2 == @get(each.0, each.1)
  }
}

pub spec fn Tally.counts(self, layout: [List<Size>]) -> Bool {
  every a: Size, b: Size { a == b or @get(a, b) == meetings(layout, a, b) }
}
