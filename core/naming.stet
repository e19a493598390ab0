// Carries what's proved about positions over to the caller's items. None of this is compiled.
import ./chains
import ./rules {
  Chain, all_pairs_share, appearances, are_compared, are_connected, are_groups, has_no_repeats,
  is_balanced, is_chain, is_in_any, meetings,
}

pub spec fn is_named<T: Key>(lists: [List<Size>], items: [T], named: [List<T>]) -> Bool {
  named.size == lists.size and every at, list in lists { names(list, items, named[at]) }
}

pub spec fn names<T: Key>(list: [Size], items: [T], named: [T]) -> Bool {
  named.size == list.size
    and every at, position in list { position < items.size and named[at] == items[position] }
}

pub proof fn naming_keeps_counts<T: Key>(layout: [List<Size>], items: [T], panels: [List<T>]) {
  require has_no_repeats(items), is_named(layout, items, panels)
  claim every a in 0..items.size {
    appearances(panels, items[a]) == appearances(layout, Size(a))
  }

  claim every a in 0..items.size {
    every b in 0..items.size {
      meetings(panels, items[a], items[b]) == meetings(layout, Size(a), Size(b))
    }
  }

  claim every a: Size, b: Size { b < items.size or meetings(layout, a, b) == 0 }

  prove every a in 0..items.size {
    every b in 0..items.size {
      meetings(panels, items[a], items[b]) == meetings(layout, Size(a), Size(b))
    }
  }
}

pub proof fn naming_keeps_balance<T: Key>(
  layout: [List<Size>],
  items: [T],
  panels: [List<T>],
  count: Int,
) {
  require has_no_repeats(items), is_named(layout, items, panels), items.size <= 1 << 32
  claim all_pairs_share(items.size, layout, count) == is_balanced(items, panels, count)

  naming_keeps_counts(layout, items, panels)
}

pub proof fn naming_keeps_groups<T: Key>(
  layout: [List<Size>],
  found: [List<Size>],
  items: [T],
  panels: [List<T>],
  groups: [List<T>],
) {
  require has_no_repeats(items),
    items.size <= 1 << 32,
    is_named(layout, items, panels),
    is_named(found, items, groups)
  require are_groups(layout, found),
    every item: Size { is_in_any(found, item) == (item < items.size) }
  claim are_groups(panels, groups)
  claim every item: T { is_in_any(groups, item) == items.has(item) }

  prove every a: Size, b: Size {
    if a < items.size and b < items.size {
      are_connected(panels, items[a], items[b]) == are_connected(layout, a, b)
    }
  } by {
    naming_keeps_chains(layout, items, panels, a, b)
  }
}

proof fn naming_keeps_chains<T: Key>(
  layout: [List<Size>],
  items: [T],
  panels: [List<T>],
  a: Size,
  b: Size,
) {
  require has_no_repeats(items),
    items.size <= 1 << 32,
    is_named(layout, items, panels),
    a < items.size,
    b < items.size
  claim are_connected(panels, items[a], items[b]) == are_connected(layout, a, b)

  // What `a` is connected to on one side is a set that no comparison leads out of on the other.
  if are_connected(layout, a, b) {
    chains.connections_grow(panels, items[a])
    chains.chains_stay_inside(
      layout,
      a,
      b,
      x => x < items.size and are_connected(panels, items[a], items[x]),
    )
  }

  if are_connected(panels, items[a], items[b]) {
    chains.connections_grow(layout, a)
    chains.chains_stay_inside(panels, items[a], items[b], item => any x: Size {
      x < items.size and items[x] == item and are_connected(layout, a, x)
    })
  }
}
