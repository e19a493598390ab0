// Deals large designs, which take too long in an ordinary test.
import panels { Design }

fn dealt(item_count: Size, panel_size: Int, panel_count: Int) -> Design<Int> {
  start = Clock.monotonic()
  design = panels.deal(List.filled_by(item_count, item => item), panel_size, panel_count)
  Console.print(
    "{item_count} items, {panel_count} panels of {panel_size}: {Clock.monotonic() - start}"
  )
  design
}

fn check(holds: Bool, expectation: Str) {
  if not holds { panic("expected {expectation}") }
}

// Counts the pairs and follows the chains again, from the panels alone.
fn check_report(design: Design<Int>) {
  var counts = Map<(Int, Int), Int>(), neighbors = List.filled(design.items.size, List<Int>())
  for panel in design.panels {
    for a in panel {
      neighbors[a].extend(panel)
      for b in panel {
        if a < b { counts.increment((a, b)) }
      }
    }
  }

  listed = design.pairs().map(pair => ((pair.first, pair.second), pair.count))
  check(
    listed == counts.map((pair, count) => (pair, count)).sorted(),
    "the panels' own pair counts",
  )

  var groups = List<List<Int>>(), is_reached = List.filled(design.items.size, false)
  for start in design.items {
    var group = List<Int>(), waiting: List<Int> = [start]
    while waiting.pop() is some(item) {
      if is_reached[item] { continue }
      is_reached[item] = true
      group.push(item)
      waiting.extend(neighbors[item])
    }

    if not group.is_empty() { groups.push(group.sorted()) }
  }

  groups.sort_by(group => (-group.size, group[0]))
  check(design.groups == groups, "the groups that chains connect")
  check(design.unconnected() == groups[1..].flat_map(group => group), "the rest to be unconnected")
}

fn main() {
  sparse = dealt(200_000, 5, 200_000)
  check(sparse.pairs().size == 2_000_000, "no pair to meet twice")
  check(sparse.unconnected().is_empty(), "every item to be connected")

  check(dealt(200_000, 2, 199_999).groups.size == 1, "one chain through every item")
  check(dealt(1_000_000, 3, 1).unconnected().size == 999_997, "the unused items to be reported")
  check(dealt(1_000, 8, 10_000).pairs().all(pair => pair.count <= 2), "no pair to meet three times")

  split = dealt(100_000, 3, 45_000)
  check_report(split)
  check(split.groups.size == 10_000, "as few groups as the panels allow")
  check(split.groups[0].size == 70_003, "as large a group as the panels allow")
  check_report(dealt(100_000, 4, 20_000))
  check_report(dealt(500, 6, 3_000))

  check(dealt(999, 3, 166_167).balance == :perfect(1), "a triple system")
  check(dealt(4_161, 65, 4_161).balance == :perfect(1), "a projective plane")
  check(dealt(2_401, 49, 2_450).balance == :perfect(1), "an affine plane")

  check(dealt(999, 3, 166_166).pairs().size == 498_498, "one panel's pairs to be unmet")
  check(dealt(999, 3, 166_168).pairs().size == 498_501, "every pair to meet")
  check_report(dealt(183, 14, 200))

  // The whole of this plane would have a billion seats.
  few = dealt(1_048_576, 1_024, 3)
  check(few.method == :cut_down(:affine_plane), "part of a plane")
  check(few.pairs().size == 3 * 523_776, "no pair to meet twice")
}
