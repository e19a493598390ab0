// The terms that the claims use, taken from the spec's words. None of this is compiled.
import ./shape { Shape }

pub spec fn appearances<T: Key>(panels: [List<T>], item: T) -> Int {
  panels.count(panel => panel.has(item))
}

pub spec fn meetings<T: Key>(panels: [List<T>], a: T, b: T) -> Int {
  panels.count(panel => panel.has(a) and panel.has(b))
}

pub spec fn has_no_repeats<T: Exact + Equal>(items: [T]) -> Bool {
  every j in 0..items.size {
    every i in 0..j { items[i] != items[j] }
  }
}

pub spec fn is_increasing(positions: [Size]) -> Bool {
  every j in 0..positions.size {
    every i in 0..j { positions[i] < positions[j] }
  }
}

// There are this many panels of this size, and each is made of different items.
pub spec fn is_design<T: Key>(
  items: [T],
  panel_size: Int,
  panel_count: Int,
  panels: [List<T>],
) -> Bool {
  panels.size == panel_count and every panel in panels {
    panel.size == panel_size and has_no_repeats(panel) and every item in panel { items.has(item) }
  }
}

// Every pair of items shares `count` panels.
pub spec fn is_balanced<T: Key>(items: [T], panels: [List<T>], count: Int) -> Bool {
  every a in items {
    every b in items { a == b or meetings(panels, a, b) == count }
  }
}

// No way of dealing these items is perfectly balanced.
pub spec fn cannot_be_balanced<T: Key>(items: [T], panel_size: Int, panel_count: Int) -> Bool {
  every panels: List<List<T>>, count: Int {
    not (is_design(items, panel_size, panel_count, panels) and is_balanced(items, panels, count))
  }
}

// A spec type, so that a chain can be of any length.
pub spec data Chain<T: Key> { items: List<T> }

pub spec fn are_compared<T: Key>(panels: [List<T>], a: T, b: T) -> Bool {
  any panel in panels { panel.has(a) and panel.has(b) }
}

// The chain goes from a to b, and each of its items shares a panel with the next.
pub spec fn is_chain<T: Key>(panels: [List<T>], chain: [T], a: T, b: T) -> Bool {
  chain.size >= 1
    and chain[0] == a
    and chain[chain.size - 1] == b
    and every at in 1..chain.size { are_compared(panels, chain[at - 1], chain[at]) }
}

pub spec fn are_connected<T: Key>(panels: [List<T>], a: T, b: T) -> Bool {
  opaque

  any chain: Chain<T> { is_chain(panels, chain.items, a, b) }
}

// Chains connect two items exactly when they're in the same group, and the largest groups are
// first.
pub spec fn are_groups<T: Key>(panels: [List<T>], groups: [List<T>]) -> Bool {
  (every group in groups { group.size >= 1 and has_no_repeats(group) })
    and (every j in 0..groups.size {
      every i in 0..j { groups[i].size >= groups[j].size }
    })
    and every i, ours in groups {
      every j, theirs in groups {
        every a in ours {
          every b in theirs { are_connected(panels, a, b) == (i == j) }
        }
      }
    }
}

pub spec fn is_in_any<T: Key>(lists: [List<T>], item: T) -> Bool {
  any list in lists { list.has(item) }
}

// The rest are about items that are known by their positions.

pub spec fn are_below(numbers: [Size], limit: Int) -> Bool {
  every number in numbers { number < limit }
}

// They're in order, and so none is there twice.
pub spec fn is_set_of_items(items: [Size], item_count: Int) -> Bool {
  is_increasing(items) and every item in items { item < item_count }
}

pub spec fn is_panel(shape: Shape, panel: [Size]) -> Bool {
  panel.size == shape.panel_size
    and has_no_repeats(panel)
    and every item in panel { item < shape.item_count }
}

pub spec fn has_shape(shape: Shape, layout: [List<Size>]) -> Bool {
  layout.size == shape.panel_count and every panel in layout { is_panel(shape, panel) }
}

pub spec fn has_even_appearances(item_count: Size, layout: [List<Size>]) -> Bool {
  every a in 0..item_count {
    every b in 0..item_count {
      appearances(layout, Size(a)) <= appearances(layout, Size(b)) + 1
    }
  }
}

pub spec fn has_equal_appearances(item_count: Size, layout: [List<Size>]) -> Bool {
  every a: Size {
    a >= item_count or appearances(layout, a) == appearances(layout, Size(0))
  }
}

pub spec fn are_panels(item_count: Int, panel_size: Int, layout: [List<Size>]) -> Bool {
  every panel in layout {
    panel.size == panel_size and has_no_repeats(panel) and every item in panel { item < item_count }
  }
}

// Every item is in exactly `turns` panels.
pub spec fn is_regular(item_count: Int, panel_size: Int, turns: Int, layout: [List<Size>]) -> Bool {
  are_panels(item_count, panel_size, layout)
    and every item: Size { item >= item_count or appearances(layout, item) == turns }
}

// The panels still have their shape, and each item is in as many as it was.
pub spec fn is_reseating(shape: Shape, before: [List<Size>], after: [List<Size>]) -> Bool {
  has_shape(shape, after)
    and every item: Size { appearances(after, item) == appearances(before, item) }
}

pub spec fn all_pairs_share(item_count: Size, layout: [List<Size>], count: Int) -> Bool {
  every b in 0..item_count {
    every a in 0..b { meetings(layout, Size(a), Size(b)) == count }
  }
}
