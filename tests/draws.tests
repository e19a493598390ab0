// Who gets an extra appearance, over many seeds.
import panels { Conflict, deal }
import ../core/shape { Shape }

fn conflicts_where(shape: Shape, is_barred: fn(Int, Int) -> Bool) -> List<Conflict<Size>> {
  var conflicts = List<Conflict<Size>>()
  for panel in 0..shape.panel_count {
    for item in shape.items() {
      if is_barred(panel, item) { conflicts.push(Conflict { panel, item }) }
    }
  }

  conflicts
}

// For each item, at how many of the seeds from 0 to 999 it gets an extra appearance.
fn extras(shape: Shape, conflicts: [Conflict<Size>], effort: u32 = 100) -> List<Int> {
  var totals = List.filled(shape.item_count, -1_000 * shape.least_share())
  for seed in 0..1_000 {
    design = deal(shape.items(), shape.panel_size, shape.panel_count, seed, effort, conflicts)
    for panel in design.panels {
      for item in panel { totals[item] += 1 }
    }
  }

  totals
}

test "items with the same conflicts are judged about equally often" {
  (shape, half) = (Shape(100, 5, 16), each(0, 1))
  conflicts = conflicts_where(shape, (panel, item) => panel <= 8 and item / 50 == half)
  counts = extras(shape, conflicts)[50 * half..50 * half + 50].sorted()
  expect counts[49] - counts[0] <= 130
}

// slow/draws.stet tries these at the usual effort, which takes minutes.
test "teams that are alike get as many extra appearances" {
  (shape, judges, low, high) =
    each((Shape(40, 8, 24), 6, 730, 870), (Shape(30, 4, 33), 11, 320, 480))
  conflicts = conflicts_where(shape, (panel, item) => item / 10 == panel / judges)
  expect extras(shape, conflicts, effort: 0).all(count => low <= count <= high)
}
