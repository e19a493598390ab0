// Finds which items are connected by chains of comparisons.
import graph { UnionFind }
import ./tally { Layout }

// Splits the items into connected groups, with the largest first. Each group is in order, and so
// are groups of equal size. An item that's in no panel is a group by itself.
pub fn find(item_count: Size, layout: Layout) -> List<List<Size>> {
  var sets = UnionFind()
  for panel in layout {
    for item in panel { _ = sets.union(panel[0], item) }
  }

  var members = Map<Size, List<Size>>()
  for item in 0..item_count { members.get_or_insert(sets.find(item), []).push(item) }
  var groups = members.values()
  groups.sort_by(group => -group.size)
  groups
}
