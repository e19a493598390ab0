// Carries what's proved about positions over to the caller's items. None of this is compiled.
import ./rules { all_pairs_share, appearances, has_no_repeats, is_balanced, meetings }

pub spec fn is_named<T: Key>(lists: [List<Size>], items: [T], named: [List<T>]) -> Bool {
  named.size == lists.size and every at, list in lists { names(list, items, named[at]) }
}

pub spec fn names<T: Key>(list: [Size], items: [T], named: [T]) -> Bool {
  named.size == list.size
    and every at, position in list { position < items.size and named[at] == items[position] }
}

pub proof fn naming_keeps_counts<T: Key>(layout: [List<Size>], items: [T], panels: [List<T>]) {
  require has_no_repeats(items), is_named(layout, items, panels)
  claim every a in 0..items.size {
    appearances(panels, items[a]) == appearances(layout, Size(a))
  }

  claim every a in 0..items.size {
    every b in 0..items.size {
      meetings(panels, items[a], items[b]) == meetings(layout, Size(a), Size(b))
    }
  }

  claim every a: Size, b: Size { b < items.size or meetings(layout, a, b) == 0 }

  prove every a: Size, b: Size { b < items.size or meetings(layout, a, b) == 0 } by {
    count_range(layout, panel => panel.has(a) and panel.has(b))
  }

  prove every a in 0..items.size {
    every b in 0..items.size {
      meetings(panels, items[a], items[b]) == meetings(layout, Size(a), Size(b))
    }
  } by {
    naming_keeps_pair(layout, items, panels, Size(a), Size(b))
  }
}

pub proof fn naming_keeps_balance<T: Key>(
  layout: [List<Size>],
  items: [T],
  panels: [List<T>],
  count: Int,
) {
  require has_no_repeats(items), is_named(layout, items, panels), items.size <= 1 << 32
  claim all_pairs_share(items.size, layout, count) == is_balanced(items, panels, count)

  naming_keeps_counts(layout, items, panels)
}

proof fn naming_keeps_pair<T: Key>(
  layout: [List<Size>],
  items: [T],
  panels: [List<T>],
  a: Size,
  b: Size,
) {
  require has_no_repeats(items), is_named(layout, items, panels), a < items.size, b < items.size
  decreases layout.size
  claim appearances(panels, items[a]) == appearances(layout, a)
  claim meetings(panels, items[a], items[b]) == meetings(layout, a, b)

  if layout.size > 0 {
    last = layout.size - 1
    naming_keeps_pair(layout[..last], items, panels[..last], a, b)
    prove panels[last].has(items[a]) == layout[last].has(a)
  }
}
