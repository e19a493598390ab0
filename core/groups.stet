// Finds which items are connected by chains of comparisons.
import graph { UnionFind }
import ./chains
import ./rules { are_compared, are_connected, are_groups, has_no_repeats, is_in_any }
import ./tally { Layout }

// Splits the items into connected groups, with the largest first. Each group is in order, and so
// are groups of equal size. An item that's in no panel is a group by itself.
pub fn find(item_count: Size, layout: Layout) -> List<List<Size>> {
  proved require fits_union_find(layout)
  claim are_groups(layout, result)
  claim every item: Size { is_in_any(result, item) == (item < item_count) }

  var sets = connected_sets(layout), members = Map<Size, List<Size>>()
  spec found = sets
  for item in 0..item_count {
    invariant every k: Int { sets.smallest_in_set(k) == found.smallest_in_set(k) }
    invariant every root, group in members {
      group.size >= 1
        and has_no_repeats(group)
        and every member in group { member < item and found.smallest_in_set(member) == root }
    }

    invariant every done in 0..item {
      members.get(Size(found.smallest_in_set(done))) is some(group) and group.has(Size(done))
    }

    members.get_or_insert(sets.find(item), []).push(item)
  }

  var groups = members.values()
  prove every item: Size { is_in_any(groups, item) == (item < item_count) }
  prove are_sets(found, groups)
  groups.sort_by(group => -group.size)
  prove are_sets(found, groups)
  groups
}

// Each group is from a set of its own.
spec fn are_sets(sets: UnionFind, groups: [List<Size>]) -> Bool {
  (every group in groups {
    group.size >= 1 and has_no_repeats(group) and is_in_one_set(sets, group)
  }) and groups.all_distinct(group => sets.smallest_in_set(group.first() else 0))
}

fn connected_sets(layout: Layout) -> UnionFind {
  proved require fits_union_find(layout)
  claim every a: Size, b: Size { are_together(result, a, b) == are_connected(layout, a, b) }

  var sets = UnionFind()
  prove every a: Size { are_connected(layout, a, a) } by { chains.connected_to_itself(layout, a) }
  for at, panel in layout {
    // The sets join nothing that no chain does, and all that the panels so far do.
    invariant joins_only_connected(sets, layout)
    invariant every done in layout[..at] { is_in_one_set(sets, done) }

    for place, item in panel {
      invariant is_in_one_set(sets, panel[..place])

      spec before = sets
      _ = sets.union(panel[0], item)
      proof union_follows_chains(before, sets, layout, panel[0], item)
    }
  }

  prove every a: Size, b: Size {
    if are_connected(layout, a, b) { are_together(sets, a, b) }
  } by {
    chains.chains_stay_inside(layout, a, b, item => are_together(sets, a, item))
  }

  sets
}

pub spec fn fits_union_find(layout: [List<Size>]) -> Bool {
  every panel in layout {
    every item in panel { item < 1 << 32 }
  }
}

pub spec fn are_together(sets: UnionFind, a: Size, b: Size) -> Bool {
  sets.smallest_in_set(a) == sets.smallest_in_set(b)
}

pub spec fn is_in_one_set(sets: UnionFind, panel: [Size]) -> Bool {
  every item in panel { are_together(sets, panel[0], item) }
}

spec fn joins_only_connected(sets: UnionFind, layout: [List<Size>]) -> Bool {
  every a: Size, b: Size {
    if are_together(sets, a, b) { are_connected(layout, a, b) }
  }
}

proof fn union_follows_chains(
  before: UnionFind,
  after: UnionFind,
  layout: [List<Size>],
  x: Size,
  y: Size,
) {
  require joins_only_connected(before, layout), are_compared(layout, x, y)
  require every a: Size, b: Size {
    if are_together(after, a, b) {
      are_together(before, a, b)
        or (are_together(before, a, x) and are_together(before, y, b))
        or (are_together(before, a, y) and are_together(before, x, b))
    }
  }

  claim joins_only_connected(after, layout)

  prove every a: Size, b: Size {
    if are_together(after, a, b) and not are_together(before, a, b) { are_connected(layout, a, b) }
  } by {
    (near, far) = if are_together(before, a, x) { (x, y) } else { (y, x) }
    chains.comparison_connects(layout, near, far)
    chains.connections_join(layout, a, near, far)
  }
}
